// The limits on what a request may send.
import server/scenarios
import ../samples { good_call, support_form }
import ./center { open_center, review_body, with_server }

test "an id that's too long to be anyone's is refused" with scenarios {
  with_server(() => {
    center = open_center()
    (mia, long) = (center.mia, "x".repeat(20_000))
    expect mia.post("/reviews", review_body(long, center.ann.id, good_call)).status() == 400
    expect mia.post("/reviews", review_body(center.form, long, good_call)).status() == 400
    expect mia.post("/forms/{long}/drafts", support_form).status() == 414

    fits = long[..4_000]  // A path may have 4,096 bytes.
    expect mia.post("/forms/{fits}/drafts", support_form).status() == 404
    expect mia.get("/forms/{fits}/drafts/x/trial").status() == 404
    expect mia.delete("/reviews/{fits}").status() == 404
    expect mia.patch("/people/{fits}", "\{}").status() == 404
  })
}
