// Replacing a review with a correction.
import json
import tasks
import server/scenarios
import ../samples { bonus_call, consent_design, greeted_call, mixed_call, support_form, with_cap }
import ./center {
  Center, column, follow_up, hire, open_center, outcome, replacing, review_body, scores, with_field,
  with_server, withdraw,
}

test "a correction replaces its review, on a version that's no longer in use" with scenarios {
  with_server(() => {
    center = open_center()
    Center { lee, ann, form, .. } = center
    first = center.review(ann, mixed_call).text_at("id")
    draft = center.draft(json.encode(consent_design()))
    followup = follow_up(lee.client, draft, first, "consent=yes")
    center.adopt_draft(draft)
    expect outcome(center.review(ann, greeted_call)) == "409 other_version"

    body = replacing(first, review_body(form, ann.id, greeted_call))
    retrying = lee.client.with_header("idempotency-key", "key")
    corrected = retrying.post("/reviews", body)
    expect corrected.status() == 201 and corrected.int_at("version") == 1
    expect corrected.json_at("score") == "75.00"
    expect lee.client.get("/reviews/{first}").status() == 404
    expect withdraw(lee.client, followup) == 404
    expect center.tried(center.draft(json.encode(consent_design())))
      == ["35.00 to 75.00 uncertain [consent]"]

    expect lee.client.post("/reviews", body).status() == 404
    retried = retrying.post("/reviews", body)
    expect retried.status() == 201 and retried.body == corrected.body
    expect column(ann.client.get("/reviews"), "reviews", "id") == corrected.json_at("id")
  })
}

test "a correction has its own comment, and the cap of its review's version" with scenarios {
  with_server(() => {
    var center = open_center()
    center.form = center.add_form(with_cap("100"))
    Center { lee, ann, form, .. } = center
    commented = with_field("comment", `"Say hello"`, review_body(form, ann.id, mixed_call))
    first = lee.client.post("/reviews", commented)
    expect first.text_at("comment") == "Say hello"
    center.adopt(support_form)

    body = review_body(form, ann.id, bonus_call)
    refusal = lee.client.post("/reviews", with_field("replaces", "null", body))
    expect outcome(refusal) == "409 other_version"

    corrected = lee.client.post("/reviews", replacing(first.text_at("id"), body))
    expect corrected.status() == 201 and corrected.json_at("score") == "100.00"
    expect corrected.json_at("capped") == `{"cap":100,"took_off":5.00}`
    expect corrected.text_at("comment") == ""
    expect center.tried(center.draft(support_form)) == ["105.00 to 105.00 rises []"]
  })
}

test "a correction that's refused leaves its review exactly as it was" with scenarios {
  with_server(() => {
    center = open_center()
    Center { mia, lee, ann, bo, form } = center
    first = center.review(ann, mixed_call)
    id = first.text_at("id")
    center.adopt(support_form)
    other_form = center.add_form(support_form)
    kim = hire(mia, "kim", "lead")
    center.set_role(ann, "manager")

    (right, all_wrong) = (review_body(form, ann.id, greeted_call), review_body("x", "x", "", 9))
    for (sender, replaces, body, status, field) in [
      (lee, "x", all_wrong, 404, ""),
      (lee, "", right, 404, ""),
      (lee, "x".repeat(20_000), right, 404, ""),
      (kim, id, right, 403, ""),
      (kim, id, all_wrong, 403, ""),
      (ann, id, right, 403, ""),
      (ann, id, review_body(form, bo.id, greeted_call), 403, ""),
      (lee, id, all_wrong, 400, "form"),
      (lee, id, review_body(other_form, ann.id, greeted_call), 400, "form"),
      (lee, id, review_body(form, "x", greeted_call, version: 2), 400, "version"),
      (lee, id, review_body(form, bo.id, greeted_call), 400, "agent"),
      (lee, id, review_body(form, lee.id, greeted_call), 400, "agent"),
      (lee, id, right.replace(`"greeting":"yes"`, `"greeting":"maybe"`), 400, "answers.greeting"),
    ] {
      reply = sender.client.post("/reviews", replacing(replaces, body))
      expect reply.status() == status and (field == "" or reply.text_at("field") == field)
      expect mia.get("/reviews/{id}").body == first.body and scores(mia) == "61.67"
    }

    corrected = mia.post("/reviews", replacing(id, right))
    expect corrected.status() == 201 and corrected.text_at("reviewer.name") == "mia"
  })
}

test "whatever fails, a call keeps either its review and follow-up, or the correction"
    with scenarios {
  with_server(() => {
    center = open_center()
    first = center.review(center.ann, mixed_call).text_at("id")
    draft = center.draft(json.encode(consent_design()))
    _ = follow_up(center.lee.client, draft, first, "consent=yes")
    center.adopt(support_form)

    lee = center.lee.client.with_header("idempotency-key", "key")
    body = replacing(first, review_body(center.form, center.ann.id, greeted_call))
    reply = simulate(() => lee.post("/reviews", body))
    corrected: List<Text> = ["35.00 to 75.00 uncertain [consent]"]
    left = center.tried(draft)
    expect left == corrected
      or (left == ["65.00 to 65.00 rises []"] and reply.end is not :status(201))
    expect lee.post("/reviews", body).status() == 201 and center.tried(draft) == corrected
  })
}

test "of two corrections and a withdrawal at once, just one takes effect" with scenarios {
  with_server(() => {
    center = open_center()
    first = center.review(center.ann, mixed_call).text_at("id")
    bodies = [greeted_call, bonus_call].map(
      answers => replacing(first, review_body(center.form, center.ann.id, answers))
    )
    statuses = simulate(only: [], () => tasks.map_index(3, i => match i {
      0 => center.lee.client.post("/reviews", bodies[0]).status()
      1 => center.mia.post("/reviews", bodies[1]).status()
      else => center.mia.delete("/reviews/{first}").status()
    }))

    expect (statuses[..], scores(center.mia)) is ([201, 404, 404], "75.00")
      | ([404, 201, 404], "105.00")
      | ([404, 404, 204], "")
  })
}
