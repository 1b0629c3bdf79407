// Defining a form, and saving and adopting drafts of it.
import tasks
import server/scenarios { anonymous, kill, start }
import ../samples { failed_call, support_form, support_form_with }
import ./center { column, log_in, open_center, scores, with_server }

test "a manager defines a form, and a stranger can't" with scenarios {
  with_server(() => {
    form = log_in("mia").post("/forms", support_form)
    expect form.status() == 201 and form.int_at("version") == 1
    expect form.text_at("design.sections.1.items.2.id") == "extra"
    expect anonymous().post("/forms", support_form).status() == 401
  })
}

test "a flawed form is refused, with the field that's at fault" with scenarios {
  with_server(() => {
    mia = log_in("mia")
    for (piece, replacement, field) in [
      (`"scale": "quality"`, `"scale": "stars"`, "sections[1].items[0].scale"),
      (`"weight": 40`, `"weight": 0`, "sections[0].weight"),
      (`"credit": 50`, `"credit": 101`, "scales[1].levels[1].credit"),
    ] {
      reply = mia.post("/forms", support_form_with(piece, replacement))
      expect reply.status() == 400 and reply.text_at("field") == field
    }
  })
}

test "a draft is checked, listed and discarded" with scenarios {
  with_server(() => {
    center = open_center()
    (lee, drafts) = (center.lee.client, "/forms/{center.form}/drafts")
    expect lee.post(drafts, support_form_with(`"weight": 3`, `"weight": 0`)).status() == 400
    expect lee.post("/forms/x/drafts", support_form).status() == 404

    draft = center.draft(support_form)
    expect column(lee.get(drafts), "drafts", "replaces") == "1"
    expect lee.delete(draft).status() == 204 and lee.delete(draft).status() == 404
    expect lee.get(drafts).int_at("drafts.size") == 0
  })
}

test "adopting a draft changes new scores, and no old one" with scenarios {
  with_server(() => {
    center = open_center()
    lee = center.lee.client
    old_review = center.review(center.ann, failed_call)
    draft = center.draft(support_form_with(`"weight": 40`, `"weight": 90`))
    expect lee.get(draft).int_at("design.sections.0.weight") == 90
    expect lee.get("/forms/{center.form}").int_at("design.sections.0.weight") == 40

    expect lee.post("{draft}/adopt", "").int_at("version") == 2
    expect center.review(center.ann, failed_call).text_at("error") == "other_version"
    expect center.review(center.ann, failed_call, version: 2).json_at("score") == "40.00"

    kill()
    start([])
    expect center.ann.client.get("/reviews/{old_review.text_at("id")}").body == old_review.body
    expect column(lee.get("/forms"), "forms", "version") == "2"
    expect lee.get("/forms/{center.form}").int_at("design.sections.0.weight") == 90
    expect lee.get("/forms/{center.form}?version=1").int_at("design.sections.0.weight") == 40
    expect lee.get("/forms/{center.form}?version=3").status() == 404
    expect lee.get(draft).status() == 404
  })
}

test "of two drafts that are adopted at once, one is refused" with scenarios {
  with_server(() => {
    center = open_center()
    drafts = [center.draft(support_form), center.draft(support_form)]
    statuses = simulate(only: [], () => tasks.map_index(2, i => {
      center.mia.post("{drafts[i]}/adopt", "").status()
    }))

    expect statuses.sorted() == [201, 409]
  })
}

test "a review that races with an adoption is scored on the version that it names" with scenarios {
  with_server(() => {
    center = open_center()
    draft = center.draft(support_form_with(`"weight": 40`, `"weight": 90`))
    replies = simulate(only: [], () => tasks.map_index(2, i => {
      if i == 0 {
        center.review(center.ann, failed_call)
      } else {
        center.mia.post("{draft}/adopt", "")
      }
    }))

    expect replies[1].status() == 201
    expect (replies[0].status(), scores(center.mia)) is (201, "60.00") | (409, "")
  })
}
