// What a trial says of each review, and of them all.
import json
import server/scenarios
import ../design { Item }
import ../samples {
  clean_call, converting_form, doubtful_form, failed_call, form_allowing_not_applicable,
  good_becomes, good_call, mixed_call, short_form, support_design, support_form, support_form_with,
}
import ./center { Audit, column, counts, open_audit, open_center, review_body, scores, with_server }

test "a trial rescores old reviews, with a range for a new item, and changes none" with scenarios {
  with_server(() => {
    center = open_center()
    lee = center.lee.client
    draft = center.draft(support_form_with(`"id": "greeting"`, `"id": "welcome"`))
    expect lee.get("{draft}/trial").json_at("average_after") == "null"

    _ = center.review(center.bo, failed_call)
    _ = center.review(center.ann, good_call)
    _ = center.review(center.ann, mixed_call)
    each_review = lee.get("{draft}/trial/reviews")
    expect column(each_review, "reviews", "before") == "61.67 100.00 60.00"
    expect column(each_review, "reviews", "after.low") == "61.67 86.67 60.00"
    expect column(each_review, "reviews", "after.high") == "75.00 100.00 60.00"
    expect column(each_review, "reviews", "change") == `"uncertain" "uncertain" "same"`
    expect each_review.json_at("reviews.0.unknown") == `["welcome"]`

    summary = lee.get("{draft}/trial")
    expect summary.json_at("average_before") == "73.89"
    expect summary.json_at("average_after") == `{"low":69.45,"high":78.33}`
    expect summary.json_at("unknown") == `{"welcome":3}` and summary.int_at("uncertain") == 2
    expect column(summary, "agents", "agent.name") == `"ann" "bo"`
    expect column(summary, "agents", "average_before") == "80.84 60.00"
    expect lee.get("{draft}/trial?agent={center.bo.id}").int_at("reviews") == 1

    expect scores(lee) == "61.67 100.00 60.00"
    expect center.ann.client.get("{draft}/trial").status() == 403
    expect lee.get("/forms/{center.form}/drafts/x/trial").status() == 404
  })
}

test "a trial reads each review by its own version, and leaves out other forms" with scenarios {
  with_server(() => {
    center = open_center()
    lee = center.lee.client
    other_form = center.add_form(support_form)
    _ = lee.post("/reviews", review_body(other_form, center.ann.id, good_call))
    _ = center.review(center.ann, failed_call)
    second = support_form_with(`"id": "hold"`, `"id": "transfer"`)
    center.adopt(second)
    _ = center.review(center.ann, failed_call.replace("hold=yes", "transfer=no"), version: 2)

    draft = center.draft(second.replace(`, "critical": true`, ""))
    each_review = lee.get("{draft}/trial/reviews")
    expect column(each_review, "reviews", "after.low") == "58.33 58.33"
    expect column(each_review, "reviews", "after.high") == "58.33 73.33"
    expect column(each_review, "reviews", "change") == `"rises" "uncertain"`
    expect lee.get("{draft}/trial?version=2").json_at("average_before") == "45.00"
    expect column(lee.get("{draft}/trial/reviews?version=1"), "reviews", "before") == "60.00"

    next = lee.get("{draft}/trial/reviews?limit=1").text_at("next")
    expect column(lee.get("{draft}/trial/reviews?from={next}"), "reviews", "version") == "1"
  })
}

test "a lead sees one review's row of a trial, and what each unknown item could be" with scenarios {
  with_server(() => {
    Audit { center, a2, b1, draft, .. } = open_audit()
    expect center.outlook(draft, a2) == `35.00 to 65.00 uncertain {"consent":["no","yes"]}`
    in_list = center.lee.client.get("{draft}/trial/reviews").json_at("reviews.1")
    expect center.row(draft, a2).body.starts_with(in_list.trim_suffix("}"))
    expect center.outlook(center.draft(doubtful_form()), b1)
      == `70.00 to 100.00 uncertain {"greeting":["yes","n/a"],"solution":["fair","good"]}`

    other_form = center.add_form(support_form)
    elsewhere = center.mia.post("/reviews", review_body(other_form, center.ann.id, good_call))
    expect center.row(draft, elsewhere.text_at("id")).status() == 404
    expect center.row(draft, "x").status() == 404 and center.row("{draft}x", a2).status() == 404
    expect center.ann.client.get("{draft}/trial/reviews/{a2}").status() == 403
  })
}

test "the choices leave out a level that the call couldn't have had, even if its range covers it"
    with scenarios {
  with_server(() => {
    Audit { center, a1, a2, .. } = open_audit()
    expect center.outlook(center.draft(converting_form(good_becomes(`["good", "poor"]`))), a1)
      == `40.00 to 100.00 uncertain {"solution":["poor","good"]}`
    expect center.row(center.draft(form_allowing_not_applicable("solution")), a2).json_at("choices")
      == `{"solution":["fair","n/a"]}`
  })
}

test "an item that's newly allowed not to apply is unknown, until that's been recorded"
    with scenarios {
  with_server(() => {
    center = open_center()
    ungreeted = clean_call.replace("greeting=yes", "greeting=no")
    _ = center.review(center.ann, clean_call)
    _ = center.review(center.ann, ungreeted)
    redesign = form_allowing_not_applicable("greeting")
    draft = center.draft(redesign)
    on_first: List<Text> = [
      "100.00 to 100.00 same [greeting]",
      "86.67 to 100.00 uncertain [greeting]",
    ]
    expect center.tried(draft) == on_first

    center.adopt_draft(draft)
    _ = center.review(center.ann, ungreeted, version: 2)
    expect center.tried(center.draft(redesign)) == on_first + ["86.67 to 86.67 same []"]
  })
}

test "an item that may not have applied can lower a score, or spare its section" with scenarios {
  with_server(() => {
    center = open_center()
    _ = center.review(center.ann, clean_call.replace("greeting=yes", "greeting=no"))
    _ = center.review(center.ann, clean_call.replace("identity=yes", "identity=no"))
    expect center.tried(center.draft(form_allowing_not_applicable("identity")))
      == ["60.00 to 86.67 uncertain [identity]", "60.00 to 100.00 uncertain [identity]"]
  })
}

test "one with a middle level gets the range of a new item" with scenarios {
  with_server(() => {
    center = open_center()
    _ = center.review(center.ann, good_call.replace("solution=good", "solution=fair"))
    expect center.tried(center.draft(form_allowing_not_applicable("solution")))
      == ["55.00 to 100.00 uncertain [solution]"]
  })
}

test "a call that might have nothing to score is counted apart, and is in neither average"
    with scenarios {
  with_server(() => {
    var center = open_center()
    lee = center.lee.client
    b = Item { id: "b", text: "?", scale: "yes_no", weight: 1 }
    center.form = center.add_form(short_form([b]))
    _ = center.review(center.ann, "a=yes b=yes x=yes")
    _ = center.review(center.bo, "a=n/a b=yes x=no")

    optional = center.draft(short_form([Item { ..b, id: "c", may_not_apply: true }]))
    expect center.averages(optional) == "110.00, then 60.00 to 110.00"
    expect center.tried(optional)
      == ["60.00 to 110.00 uncertain [c]", "0.00 to 100.00 maybe_unscored [c]"]
    summary = lee.get("{optional}/trial")
    expect counts(summary) == [2, 0, 0, 0, 1, 1, 0] and summary.json_at("unknown") == `{"c":2}`
    expect counts(summary, "agents.1.") == [1, 0, 0, 0, 0, 1, 0]
    expect summary.json_at("agents.1.average_before") == "null"
    expect summary.json_at("agents.1.average_after") == "null"

    gated = center.draft(short_form([Item { ..b, id: "c", weight: 0, critical: true }]))
    expect center.averages(gated) == "110.00, then 0.00 to 110.00"
    expect center.tried(gated)
      == ["0.00 to 110.00 uncertain [c]", "0.00 to 100.00 maybe_unscored [c]"]

    expect counts(lee.get("{center.draft(short_form([]))}/trial")) == [2, 0, 0, 1, 0, 0, 1]
  })
}

// Generated redesigns seldom leave a review unscored.
test "a review that a redesign can't score is counted, and is in neither average" with scenarios {
  with_server(() => {
    center = open_center()
    _ = center.review(center.ann, mixed_call)
    _ = center.review(center.ann, failed_call)
    var only_hold = support_design()
    only_hold.sections.remove(0)
    only_hold.sections[0].items.remove(0)
    draft = center.draft(json.encode(only_hold))

    each_review = center.mia.get("{draft}/trial/reviews")
    expect column(each_review, "reviews", "after") == `{"low":100.00,"high":100.00} null`
    expect column(each_review, "reviews", "change") == `"rises" null`
    summary = center.mia.get("{draft}/trial")
    expect ["reviews", "unscored", "rises", "falls"].map(name => summary.int_at(name))
      == [2, 1, 1, 0]
    expect summary.json_at("average_before") == "60.00"
  })
}
