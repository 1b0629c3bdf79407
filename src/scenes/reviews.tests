// Submitting, showing, listing and withdrawing reviews.
import tasks
import server/scenarios { Reply }
import ../samples { failed_call, good_call, mixed_call, support_form }
import ./center { Center, open_center, outcome, review_body, scores, with_server }

test "an agent sees their score and what each miss cost, and no other agent does" with scenarios {
  with_server(() => {
    center = open_center()
    submitted = center.review(center.ann, mixed_call)
    expect submitted.status() == 201

    path = "/reviews/{submitted.text_at("id")}"
    seen = center.ann.client.get(path)
    expect seen.body == submitted.body
    expect seen.json_at("score") == "61.67" and seen.text_at("reviewer.name") == "lee"
    expect seen.json_at("sections.0.items.0")
      == `{"id":"greeting","text":"Greeted the caller",`
        + `"answer":"no","missed":true,"failed_section":false,"deduction":13.33,"bonus":0.00}`
    expect seen.json_at("sections.1.items.0.deduction") == "30.00"
    expect seen.text_at("sections.1.items.1.answer") == "n/a"
    expect seen.json_at("sections.1.items.1.missed") == "false"
    expect seen.json_at("sections.1.items.2.bonus") == "5.00"
    expect center.review(center.ann, failed_call).text_at("sections.0.outcome") == "failed"

    expect center.bo.client.get(path).status() == 404
    expect center.mia.get(path).status() == 200
  })
}

test "a review has to answer the form exactly" with scenarios {
  with_server(() => {
    center = open_center()
    for (answers, field) in [
      ("greeting=yes identity=yes solution=good hold=yes", "answers.extra"),
      ("greeting=n/a identity=yes solution=good hold=yes extra=no", "answers.greeting"),
      ("greeting=yes identity=yes solution=yes hold=yes extra=no", "answers.solution"),
      ("greeting=yes identity=yes solution=good hold=yes extra=no tone=no", "answers.tone"),
    ] {
      reply = center.review(center.ann, answers)
      expect reply.status() == 400 and reply.text_at("field") == field
    }

    lee = center.lee.client
    expect lee.post("/reviews", review_body("x", center.ann.id, good_call)).text_at("field")
      == "form"
    expect lee.post("/reviews", review_body(center.form, "x", good_call)).text_at("field")
      == "agent"
    expect center.review(center.ann, good_call, version: 2).status() == 409
    expect center.review(center.lee, good_call).text_at("error") == "own_call"
  })
}

test "a call where nothing applies gets no score" with scenarios {
  with_server(() => {
    var center = open_center()
    optional = support_form
      .replace(`, "may_not_apply": true`, "")
      .replace(`"scale":`, `"may_not_apply": true, "scale":`)
    center.form = center.add_form(optional)
    reply = center.review(center.ann, "greeting=n/a identity=n/a solution=n/a hold=n/a extra=yes")
    expect outcome(reply) == "400 nothing_applies"
  })
}

test "a lead lists everyone's reviews, and an agent only their own" with scenarios {
  with_server(() => {
    center = open_center()
    Center { mia, lee, ann, bo, form } = center
    _ = center.review(ann, good_call)
    _ = center.review(bo, failed_call)
    other_form = center.add_form(support_form)
    _ = mia.post("/reviews", review_body(other_form, ann.id, mixed_call))

    expect scores(lee.client) == "61.67 60.00 100.00"
    expect scores(lee.client, "?form={form}") == "60.00 100.00"
    expect scores(lee.client, "?agent={bo.id}") == "60.00"
    expect scores(ann.client) == "61.67 100.00"
    expect scores(ann.client, "?form={form}") == "100.00"
    expect ann.client.get("/reviews?agent={bo.id}").status() == 403

    next = lee.client.get("/reviews?limit=2").text_at("next")
    expect scores(lee.client, "?from={next}") == "100.00"
    expect scores(bo.client, "?from={next}") == "60.00"
  })
}

test "a review is withdrawn once, and never by its agent" with scenarios {
  with_server(() => {
    center = open_center()
    path = "/reviews/{center.review(center.ann, failed_call).text_at("id")}"
    center.set_role(center.ann, "manager")
    center.set_role(center.bo, "lead")
    expect center.ann.client.delete(path).status() == 403
    expect center.bo.client.delete(path).status() == 403

    clients = [center.lee.client, center.mia]
    statuses = simulate(only: [], () => tasks.map_index(2, i => clients[i].delete(path).status()))
    expect statuses.sorted() == [204, 404] and scores(center.mia) == ""
  })
}

fn Center.review_once(self, key: Int) -> Reply {
  @lee.client.with_header("idempotency-key", "key-{key}")
    .post("/reviews", review_body(@form, @ann.id, mixed_call))
}

test "whatever fails, an acknowledged review is kept and a retry doesn't save it twice"
    with scenarios {
  with_server(() => {
    center = open_center()
    replies = simulate(() => tasks.map_index(2, i => center.review_once(i)))
    saved = center.ann.client.get("/reviews")
    for reply in replies {
      if reply.end is :status(201) { expect saved.contains(reply.text_at("id")) }
    }

    expect tasks.map_index(2, i => center.review_once(i)).all(reply => reply.status() == 201)
    expect scores(center.ann.client) == "61.67 61.67"
  })
}
