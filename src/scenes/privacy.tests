// Searches of every route, for one that lets a caller see or do what they shouldn't.
import json
import server/access_test { Customer }
import server/request_search
import server/scenarios { anonymous }
import server/two_worlds
import ../samples { consent_design, converting_form, failed_call, good_call, mixed_call, with_cap }
import ../short_server
import ./center {
  first_manager, follow_up, hire, log_in, open_center, replacing, review_body, with_server,
}

// An agent who has been reviewed. The next four tests find each route by themselves. If one can't
// make a request work, send that route one here.
fn set_up_agent(name: Str) -> Customer {
  mia = log_in("mia")
  (agent, lead) = (hire(mia, name), hire(mia, "lead_of_{name}", "lead"))
  design = with_cap("100", converting_form(`{"no": ["poor"], "yes": ["good"]}`))
    .replace(`"critical": true`, `"critical": true, "passes_at": "yes"`)
  form = lead.client.post("/forms", design).text_at("id")
  body = review_body(form, agent.id, mixed_call)
    .replace(`"call 1"`, "\"call of {name}\",\"comment\":\"about {name}\"")
  first = lead.client.post("/reviews", body).text_at("id")
  review = lead.client.post("/reviews", replacing(first, body)).text_at("id")
  created = lead.client.post("/forms/{form}/drafts", design.replace("greeting", "welcome"))
  draft = "/forms/{form}/drafts/{created.text_at("id")}"
  _ = follow_up(lead.client, draft, review, "welcome=yes")
  _ = lead.client.get("{draft}/trial/reviews/{review}")
  Customer {
    people: [agent.client],
    staff: [mia, lead.client],
    staff_only: ["/forms/*", "/people/*", "POST /reviews", "DELETE /reviews/:id", "/followups/*"],
    refused: [(lead.client, "POST PATCH /people/*")],
  }
}

// An invitation is meant to work for whoever is handed it.
const invitation_code = access_test.Exception.shared_input("POST /join", "code")

test "each route keeps agents apart" with scenarios {
  set_time_limit(5m)
  access_test.run(with_server, set_up_agent, [invitation_code])
}

// This is apart from the test above, which would reinvite the spare, and so sign them out, before
// it could see them use anything.
test "a lead who has been shut out keeps nothing" with scenarios {
  set_time_limit(5m)
  access_test.run(
    with_server,
    name => {
      customer = set_up_agent(name)
      mia = customer.staff[0]
      spare = hire(mia, "spare_of_{name}", "lead")
      removal = mia.new_request("PATCH", "/people/{spare.id}", `{"disabled":true}`)
      Customer { ..customer, leavers: [(spare.client, removal)] }
    },
    [invitation_code, :untested("POST /people/:id/invitation")],
  )
}

test "no sequence of requests breaks a rule" (seed: request_search.Seed) with scenarios {
  set_time_limit(5m)
  request_search.run(with_server, seed, set_up_agent)
}

// `two_worlds` tries every word of a scene in each part of a path, and with three parts it doesn't
// finish. The one route that has three is proved to be for staff, and the tests above try it.
fn with_short_routes(scenario: fn()) {
  scenarios.run(short_server.main, settings: first_manager, scenario)
}

test "no other agent can tell that Ann has been reviewed" with scenarios {
  set_time_limit(5m)
  two_worlds.run(with_short_routes, worlds => {
    center = open_center()
    _ = center.review(center.bo, good_call)
    _ = worlds.secretly(
      owner: center.ann.client,
      outsiders: [center.bo.client, anonymous()],
      () => center.review(center.ann, failed_call),
    )
  })
}

// An id, a count or a page's cursor could give away a review that came before one's own.
test "no other agent can tell from their later reviews either" with scenarios {
  set_time_limit(5m)
  two_worlds.run(with_short_routes, worlds => {
    center = open_center()
    _ = worlds.secretly(
      owner: center.ann.client,
      outsiders: [center.bo.client, anonymous()],
      () => center.review(center.ann, failed_call),
    )

    _ = center.review(center.bo, good_call)
    _ = center.review(center.bo, mixed_call)
    next = center.bo.client.get("/reviews?limit=1").text_at("next")
    worlds.also_get(["/reviews?limit=1", "/reviews?limit=2", "/reviews?limit=1&from={next}"])
  })
}

test "a lead who is an agent again can't tell how Ann has scored since" with scenarios {
  set_time_limit(5m)
  two_worlds.run(with_short_routes, worlds => {
    center = open_center()
    center.set_role(center.bo, "lead")
    _ = center.bo.client.post("/reviews", review_body(center.form, center.ann.id, good_call))
    center.set_role(center.bo, "agent")
    _ = worlds.secretly_either(
      owner: center.ann.client,
      outsiders: [center.bo.client],
      () => center.review(center.ann, failed_call),
      () => center.review(center.ann, good_call),
    )
  })
}

test "an agent can't tell that their call has been followed up" with scenarios {
  set_time_limit(5m)
  two_worlds.run(with_short_routes, worlds => {
    center = open_center()
    review = center.review(center.ann, good_call).text_at("id")
    draft = center.draft(json.encode(consent_design()))
    _ = worlds.secretly(
      owner: center.lee.client,
      outsiders: [center.ann.client],
      () => follow_up(center.lee.client, draft, review, "consent=no"),
    )
  })
}
