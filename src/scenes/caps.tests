// Caps on scores, in reviews and in trials.
import json
import server/scenarios { kill, start }
import ../design { Design, Item }
import ../samples {
  bonus_call, clean_call, consent_design, mixed_call, short_form, support_design, support_form,
  with_cap,
}
import ./center { column, follow_up, open_center, scores, with_server }

test "a form or a draft may have a cap, which is a whole number from 100 to 1,000" with scenarios {
  with_server(() => {
    center = open_center()
    lee = center.lee.client
    for path in ["/forms", "/forms/{center.form}/drafts"] {
      for cap in ["100", "1000"] {
        created = lee.post(path, with_cap(cap))
        expect created.status() == 201 and created.json_at("design.cap") == cap
        expect lee.get("{path}/{created.text_at("id")}").body == created.body
      }

      for cap in ["99", "1001", "100.5", `"100"`, "0", "-100", "true", "[]", "9".repeat(30)] {
        refusal = lee.post(path, with_cap(cap))
        expect refusal.status() == 400 and refusal.text_at("field") == "cap"
      }

      uncapped = lee.post(path, with_cap("null"))
      expect uncapped.status() == 201 and not uncapped.json_at("design").contains("cap")
      expect uncapped.json_at("design") == lee.post(path, support_form).json_at("design")
    }
  })
}

test "a review scores no more than its cap, and its lines still add up" with scenarios {
  with_server(() => {
    var center = open_center()
    uncapped = center.review(center.bo, mixed_call)
    center.form = center.add_form(with_cap("100"))
    under = center.review(center.ann, mixed_call)
    expect under.json_at("score") == "61.67"
    expect under.json_at("sections") == uncapped.json_at("sections")
    expect center.review(center.ann, clean_call).json_at("score") == "100.00"
    expect center.review(center.ann, bonus_call.replace("n/a", "no")).json_at("score") == "90.00"

    over = center.review(center.ann, bonus_call)
    expect over.json_at("score") == "100.00"
    expect column(over, "sections.1.items", "deduction") == "0.00 0.00 0.00"
    expect over.json_at("sections.1.items.2")
      == `{"id":"extra","text":"Went further",`
        + `"answer":"yes","missed":false,"failed_section":false,"deduction":0.00,"bonus":0.00}`
    expect center.ann.client.get("/reviews/{over.text_at("id")}").body == over.body
    expect scores(center.ann.client) == "100.00 90.00 100.00 61.67"
  })
}

test "a review says what its cap took off, if it took anything" with scenarios {
  with_server(() => {
    var center = open_center()
    expect not center.review(center.ann, bonus_call).contains("capped")
    center.form = center.add_form(with_cap("100"))
    over = center.review(center.ann, bonus_call)
    expect over.json_at("score") == "100.00" and over.json_at("sections.1.items.2.bonus") == "0.00"
    expect over.json_at("capped") == `{"cap":100,"took_off":5.00}`
    for answers in [bonus_call.replace("n/a", "no"), clean_call, mixed_call] {
      under = center.review(center.ann, answers)
      expect under.status() == 201 and not under.contains("capped")
    }

    center.adopt(with_cap("103"))
    cut = center.review(center.ann, bonus_call, version: 2)
    expect cut.json_at("sections.1.items.2.bonus") == "3.00"
    expect cut.json_at("capped") == `{"cap":103,"took_off":2.00}`
    center.adopt(with_cap("105"))
    at_cap = center.review(center.ann, bonus_call, version: 3)
    expect at_cap.json_at("score") == "105.00" and not at_cap.contains("capped")

    expect center.ann.client.get("/reviews/{over.text_at("id")}").body == over.body
    expect not center.ann.client.get("/reviews").contains("capped")
  })
}

test "a trial caps each call, and then compares and averages them" with scenarios {
  with_server(() => {
    center = open_center()
    _ = center.review_over_and_under()
    (draft, same) = (center.draft(with_cap("100")), "61.67 to 61.67 same []")
    expect center.tried(draft) == ["100.00 to 100.00 falls []", same]
    expect center.averages(draft) == "83.34, then 80.84 to 80.84"
    expect center.tried(center.draft(with_cap("103"))) == ["103.00 to 103.00 falls []", same]
    expect center.tried(center.draft(with_cap("105"))) == ["105.00 to 105.00 same []", same]
  })
}

test "an item stays unknown where a cap leaves it no effect" with scenarios {
  with_server(() => {
    center = open_center()
    _ = center.review_over_and_under()
    var design = Design { ..support_design(), cap: 100 }
    design.sections[1].items.push(Item { id: "upsell", text: "?", scale: "yes_no", bonus: 10 })
    draft = center.draft(json.encode(design))
    expect center.tried(draft)
      == ["100.00 to 100.00 falls [upsell]", "61.67 to 71.67 uncertain [upsell]"]
    expect center.averages(draft) == "83.34, then 80.84 to 85.84"
    expect center.sampled(draft, "only=open").size == 2
  })
}

test "a follow-up counts whatever a draft's cap is" with scenarios {
  with_server(() => {
    center = open_center()
    review = center.review_over_and_under().text_at("id")
    uncapped = center.draft(json.encode(consent_design()))
    capped = center.draft(with_cap("100", json.encode(consent_design())))
    expect center.tried(uncapped)[0] == "65.00 to 105.00 uncertain [consent]"
    expect center.tried(capped)[0] == "65.00 to 100.00 falls [consent]"

    followup = follow_up(center.lee.client, uncapped, review, "consent=yes")
    expect center.tried(uncapped)[0] == "105.00 to 105.00 same []"
    expect center.tried(capped)[0] == "100.00 to 100.00 falls []"
    expect center.counted(capped, review) == "[{followup.body}]"
  })
}

test "adopting a cap changes no old review, and a trial goes by its own draft's cap"
    with scenarios {
  with_server(() => {
    center = open_center()
    (lee, old_review) = (center.lee.client, center.review_over_and_under())
    center.adopt(with_cap("100"))

    kill()
    start([])
    expect lee.get("/forms/{center.form}?version=2").int_at("design.cap") == 100
    expect not lee.get("/forms/{center.form}?version=1").json_at("design").contains("cap")
    expect center.ann.client.get("/reviews/{old_review.text_at("id")}").body == old_review.body
    uncapped = center.draft(support_form)
    expect center.tried(uncapped)[0] == "105.00 to 105.00 same []"

    capped_review = center.review(center.ann, bonus_call, version: 2).text_at("id")
    expect center.row(uncapped, capped_review).json_at("before") == "100.00"
    expect center.tried(uncapped)[2] == "105.00 to 105.00 rises []"
    expect center.tried(center.draft(with_cap("100")))[2] == "100.00 to 100.00 same []"
  })
}

test "a cap also holds for a call that might have nothing to score" with scenarios {
  with_server(() => {
    var center = open_center()
    b = Item { id: "b", text: "?", scale: "yes_no", weight: 1 }
    center.form = center.add_form(short_form([b]))
    _ = center.review(center.ann, "a=n/a b=yes x=yes")
    optional = short_form([Item { ..b, id: "c", may_not_apply: true }])
    expect center.tried(center.draft(with_cap("104", optional)))
      == ["10.00 to 104.00 maybe_unscored [c]"]
  })
}
