// Following up a trial's reviews, and choosing a sample of them.
import json
import tasks
import server/scenarios { kill, start }
import ../design { Item }
import ../samples {
  bonus_call, clean_call, consent_design, doubtful_form, form_allowing_not_applicable, good_call,
  greeted_call, mixed_call, short_form, support_form,
}
import ./center {
  Audit, Center, counts, follow_up, open_audit, open_center, outcome, replacing, review_body,
  with_server, withdraw,
}

test "a follow-up settles an answer in the trial, and its agent sees no difference" with scenarios {
  with_server(() => {
    Audit { center, a2, draft, .. } = open_audit()
    lee = center.lee.client
    seen = center.ann.client.get("/reviews/{a2}").body
    expect center.counted(draft, a2) == "[]"
    expect center.averages(draft) == "87.22, then 51.67 to 88.33"

    followup = follow_up(lee, draft, a2, "consent=yes")
    expect followup.status() == 201 and followup.json_at("answers") == `{"consent":"yes"}`
    expect followup.text_at("review") == a2 and followup.text_at("reviewer.name") == "lee"
    expect center.outlook(draft, a2) == `65.00 to 65.00 rises {}`
    expect center.tried(draft)[1] == "65.00 to 65.00 rises []"
    expect center.counted(draft, a2) == "[{followup.body}]"
    expect center.averages(draft) == "87.22, then 61.67 to 88.33"
    expect lee.get("{draft}/trial").json_at("unknown") == `{"consent":2}`
    expect center.ann.client.get("/reviews/{a2}").body == seen
  })
}

test "a follow-up can't overrule anything, and one that's refused saves nothing" with scenarios {
  with_server(() => {
    Audit { center, a1, a2, draft, .. } = open_audit()
    lee = center.lee.client
    _ = follow_up(lee, draft, a2, "consent=yes")
    other_form = center.add_form(support_form)
    elsewhere = lee.post("/reviews", review_body(other_form, center.ann.id, good_call))
    for (review, answers, status, field) in [
      (a2, "consent=yes", 409, "answers.consent"),
      (a1, "consent=yes greeting=no", 409, "answers.greeting"),
      (a1, "consent=yes hold=n/a", 409, "answers.hold"),
      (a1, "consent=n/a", 400, "answers.consent"),
      (a1, "consent=yes tone=yes", 400, "answers.tone"),
      (a1, "", 400, "answers"),
      (elsewhere.text_at("id"), "consent=yes", 400, "review"),
      ("x".repeat(20_000), "consent=yes", 400, "review"),
    ] {
      reply = follow_up(lee, draft, review, answers)
      expect reply.status() == status and reply.text_at("field") == field
      expect (reply.text_at("error") == "settled") == (status == 409)
    }

    expect follow_up(lee, "{draft}x", a1, "consent=yes").status() == 404
    expect follow_up(center.ann.client, draft, a1, "consent=yes").status() == 403
    expect center.outlook(draft, a1) == `60.00 to 100.00 uncertain {"consent":["no","yes"]}`
  })
}

test "of two leads who answer an item at once, one is refused" with scenarios {
  with_server(() => {
    Audit { center, kim, a2, draft, .. } = open_audit()
    drafts = [draft, center.draft(json.encode(consent_design()))]
    replies = simulate(only: [], () => tasks.map_index(2, i => {
      follow_up([center.lee, kim][i].client, drafts[i], a2, ["consent=no", "consent=yes"][i])
    }))

    (won, lost) = if replies[0].status() == 201 { (0, 1) } else { (1, 0) }
    expect outcome(replies[lost]) == "409 settled"
    expect center.counted(draft, a2) == "[{replies[won].body}]"
  })
}

test "whatever fails, an acknowledged follow-up is kept and a retry gets it back" with scenarios {
  with_server(() => {
    Audit { center, a2, draft, .. } = open_audit()
    lee = center.lee.client.with_header("idempotency-key", "key")
    first = simulate(() => follow_up(lee, draft, a2, "consent=yes"))
    if first.end is :status(201) { expect center.counted(draft, a2) == "[{first.body}]" }
    retried = follow_up(lee, draft, a2, "consent=yes")
    expect retried.status() == 201 and center.counted(draft, a2) == "[{retried.body}]"
  })
}

test "an answer counts in each draft that asks its item the same way, and in no other"
    with scenarios {
  with_server(() => {
    Audit { center, kim, a2, draft, .. } = open_audit()
    _ = follow_up(center.lee.client, draft, a2, "consent=yes")
    var reweighted = consent_design()
    for edit section in reweighted.sections { section.weight = 50 }
    reweighted.sections[0].items[2].text = "Got consent"
    expect center.outlook(center.draft(json.encode(reweighted)), a2) == `67.50 to 67.50 rises {}`

    optional = center.draft(json.encode(consent_design(may_not_apply: true)))
    expect center.outlook(optional, a2) == `35.00 to 65.00 uncertain {"consent":["no","yes","n/a"]}`
    expect center.counted(optional, a2) == "[]"
    expect follow_up(kim.client, optional, a2, "consent=n/a").status() == 201
    expect center.outlook(optional, a2) == `61.67 to 61.67 same {}`
    expect center.outlook(draft, a2) == `65.00 to 65.00 rises {}`
  })
}

test "a follow-up may settle part of a call, within what a conversion allows" with scenarios {
  with_server(() => {
    Audit { center, a1, b1, draft, .. } = open_audit()
    (lee, doubtful) = (center.lee.client, center.draft(doubtful_form()))
    expect follow_up(lee, doubtful, b1, "solution=poor").status() == 400
    first = follow_up(lee, doubtful, b1, "solution=fair")
    expect center.outlook(doubtful, b1) == `70.00 to 70.00 falls {"greeting":["yes","n/a"]}`
    expect center.outlook(draft, b1) == `60.00 to 100.00 uncertain {"consent":["no","yes"]}`
    second = follow_up(lee, doubtful, b1, "greeting=yes")
    expect center.counted(doubtful, b1) == "[{first.body},{second.body}]"

    // A follow-up is shown whole where just one of its answers counts.
    both = follow_up(lee, doubtful, a1, "greeting=n/a solution=fair")
    only_greeting = center.draft(form_allowing_not_applicable("greeting"))
    expect center.outlook(only_greeting, a1) == `100.00 to 100.00 same {}`
    expect center.counted(only_greeting, a1) == "[{both.body}]"
  })
}

test "a follow-up outlasts its draft and a restart, until it's withdrawn" with scenarios {
  with_server(() => {
    Audit { center, kim, a2, draft, .. } = open_audit()
    lee = center.lee.client
    optional = center.draft(json.encode(consent_design(may_not_apply: true)))
    discarded = center.draft(json.encode(consent_design(may_not_apply: true)))
    followup = follow_up(lee, draft, a2, "consent=yes")
    _ = follow_up(kim.client, discarded, a2, "consent=n/a")
    expect lee.delete(discarded).status() == 204
    center.adopt_draft(draft)

    kill()
    start([])
    copied = center.draft(json.encode(consent_design()))
    expect center.ann.client.get("/reviews/{a2}").json_at("score") == "61.67"
    expect center.outlook(copied, a2) == `65.00 to 65.00 rises {}`

    expect withdraw(lee, followup) == 204 and withdraw(lee, followup) == 404
    expect center.outlook(copied, a2) == `35.00 to 65.00 uncertain {"consent":["no","yes"]}`
    expect center.outlook(optional, a2) == `61.67 to 61.67 same {}`
  })
}

test "a follow-up is withdrawn once, and never by the call's agent" with scenarios {
  with_server(() => {
    Audit { center, kim, a2, draft, .. } = open_audit()
    followup = follow_up(center.lee.client, draft, a2, "consent=no")
    expect withdraw(center.ann.client, followup) == 403 and withdraw(kim.client, followup) == 403
    center.set_role(center.ann, "manager")
    expect withdraw(center.ann.client, followup) == 403
    expect center.mia.delete("/followups/{"x".repeat(4_000)}").status() == 404

    clients = [center.lee.client, center.mia]
    statuses = simulate(only: [], () => tasks.map_index(2, i => withdraw(clients[i], followup)))
    expect statuses.sorted() == [204, 404] and center.counted(draft, a2) == "[]"
  })
}

test "withdrawing a review withdraws its follow-ups, even one that's on its way" with scenarios {
  with_server(() => {
    Audit { center, kim, a1, b1, draft, .. } = open_audit()
    kept = follow_up(kim.client, draft, a1, "consent=yes")
    earlier = follow_up(kim.client, center.draft(doubtful_form()), b1, "solution=fair")
    replies = simulate(only: [], () => tasks.map_index(2, i => {
      if i == 0 {
        follow_up(kim.client, draft, b1, "consent=yes")
      } else {
        center.lee.client.delete("/reviews/{b1}")
      }
    }))

    expect replies[1].status() == 204 and withdraw(kim.client, earlier) == 404
    if replies[0].status() == 201 {
      expect withdraw(kim.client, replies[0]) == 404
    } else {
      expect replies[0].text_at("field") == "review"
    }

    expect center.counted(draft, a1) == "[{kept.body}]"
  })
}

test "an outdated draft takes follow-ups, though not of one's own call" with scenarios {
  with_server(() => {
    Audit { center, kim, draft, .. } = open_audit()
    outdated = center.draft(json.encode(consent_design(may_not_apply: true)))
    center.adopt_draft(draft)
    body = review_body(center.form, center.lee.id, "{clean_call} consent=yes", version: 2)
    review = kim.client.post("/reviews", body).text_at("id")
    refusal = follow_up(center.lee.client, outdated, review, "consent=n/a")
    expect outcome(refusal) == "403 own_call"
    expect follow_up(kim.client, outdated, review, "consent=n/a").status() == 201
  })
}

test "a follow-up decides whether a call has anything to score" with scenarios {
  with_server(() => {
    var center = open_center()
    lee = center.lee.client
    b = Item { id: "b", text: "?", scale: "yes_no", weight: 1 }
    center.form = center.add_form(short_form([b]))
    review = center.review(center.ann, "a=n/a b=yes x=no").text_at("id")
    draft = center.draft(short_form([Item { ..b, id: "c", may_not_apply: true }]))
    expect center.row(draft, review).text_at("change") == "maybe_unscored"

    followup = follow_up(lee, draft, review, "c=n/a")
    summary = lee.get("{draft}/trial")
    expect followup.status() == 201 and counts(summary) == [1, 0, 0, 0, 0, 0, 1]
    expect summary.json_at("average_before") == "null"
    expect summary.json_at("average_after") == "null"

    expect withdraw(lee, followup) == 204 and follow_up(lee, draft, review, "c=no").status() == 201
    expect center.outlook(draft, review) == `0.00 to 0.00 falls {}`
    expect center.averages(draft) == "100.00, then 0.00 to 0.00"
  })
}

test "a sample keeps the open calls, those that were followed up, or each agent's newest"
    with scenarios {
  with_server(() => {
    Audit { center, a1, a2, b1, draft, .. } = open_audit()
    lee = center.lee.client
    _ = follow_up(lee, draft, a2, "consent=yes")
    _ = follow_up(lee, center.draft(doubtful_form()), b1, "solution=fair")
    summary = lee.get("{draft}/trial?only=followed_up")
    expect summary.json_at("average_before") == "61.67"
    expect summary.json_at("average_after") == `{"low":65.00,"high":65.00}`

    expect center.sampled(draft, "only=followed_up") == [a2]
    expect center.sampled(draft, "only=open") == [b1, a1]
    expect center.sampled(draft, "per_agent=1") == [b1, a2]
    expect center.sampled(draft, "per_agent=1&only=open") == [b1, a1]
    expect center.sampled(draft, "per_agent=1&limit=1") == [b1, a2]
    expect center.sampled(draft, "per_agent=2&limit=1&agent={center.ann.id}") == [a2, a1]
    expect center.sampled(draft, "per_agent=1&version=2").is_empty()
    expect center.sampled(draft, "per_agent=1000000000000&agent=&version=") == [b1, a2, a1]

    for query in ["per_agent=0", "per_agent=-1", "per_agent=x", "per_agent=", "only=all", "only="] {
      for route in ["trial", "trial/reviews"] {
        refusal = lee.get("{draft}/{route}?{query}")
        expect refusal.status() == 400 and query.starts_with(refusal.text_at("field"))
      }
    }
  })
}

test "a correction is its agent's newest review in a sample" with scenarios {
  with_server(() => {
    center = open_center()
    Center { lee, ann, form, .. } = center
    older = center.review(ann, mixed_call).text_at("id")
    newer = center.review(ann, bonus_call).text_at("id")
    draft = center.draft(json.encode(consent_design()))
    expect center.sampled(draft, "per_agent=1") == [newer]
    expect center.outlook(draft, newer) == `65.00 to 105.00 uncertain {"consent":["no","yes"]}`

    body = replacing(older, review_body(form, ann.id, greeted_call))
    corrected = lee.client.post("/reviews", body).text_at("id")
    expect center.sampled(draft, "per_agent=1") == [corrected]
    expect center.outlook(draft, corrected) == `35.00 to 75.00 uncertain {"consent":["no","yes"]}`

    expect follow_up(lee.client, draft, corrected, "consent=no").status() == 201
    expect center.sampled(draft, "per_agent=1") == [corrected]
    expect center.outlook(draft, corrected) == `35.00 to 35.00 falls {}`
    expect center.sampled(draft, "per_agent=1&only=open") == [newer]
  })
}
