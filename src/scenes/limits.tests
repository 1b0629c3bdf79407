// The limits on what a request may send.
import json
import server/scenarios
import ../samples { good_call, support_form, support_form_with }
import ./center { Center, open_center, review_body, with_field, with_server }

test "an id that's too long to be anyone's is refused" with scenarios {
  with_server(() => {
    center = open_center()
    (mia, long) = (center.mia, "x".repeat(20_000))
    expect mia.post("/reviews", review_body(long, center.ann.id, good_call)).status() == 400
    expect mia.post("/reviews", review_body(center.form, long, good_call)).status() == 400
    expect mia.post("/forms/{long}/drafts", support_form).status() == 414

    fits = long[..4_000]  // A path may have 4,096 bytes.
    expect mia.post("/forms/{fits}/drafts", support_form).status() == 404
    expect mia.get("/forms/{fits}/drafts/x/trial").status() == 404
    expect mia.delete("/reviews/{fits}").status() == 404
    expect mia.patch("/people/{fits}", "\{}").status() == 404
  })
}

test "the limits on text are in bytes" with scenarios {
  with_server(() => {
    Center { mia, ann, form, .. } = open_center()
    extra = each(0, 1)
    body = review_body(form, ann.id, good_call)
    name = json.quote("я".repeat(20 + extra))
    comment = json.quote("é".repeat(2_000 + extra))
    for (path, sent, field) in [
      ("/forms", support_form_with(`"fair"`, name), "scales[1].levels[1].name"),
      ("/reviews", with_field("comment", comment, body), "comment"),
      ("/reviews", body.replace("call 1", "é".repeat(100 + extra)), "call"),
    ] {
      reply = mia.post(path, sent)
      if extra == 0 {
        expect reply.status() == 201
      } else {
        expect reply.status() == 400 and reply.text_at("field") == field
      }
    }
  })
}

test "each list takes a limit of up to 200" with scenarios {
  with_server(() => {
    center = open_center()
    drafts = "/forms/{center.form}/drafts"
    tried = "{center.draft(support_form)}/trial/reviews"
    for list in ["/reviews", "/forms", "/people", drafts, tried] {
      expect center.mia.get("{list}?limit=200").status() == 200
      for limit in ["0", "201", ""] {
        refusal = center.mia.get("{list}?limit={limit}")
        expect refusal.status() == 400 and refusal.text_at("field") == "limit"
      }
    }
  })
}
