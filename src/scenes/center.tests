// A call center for the scenes in this folder, which run the real server on a simulated network,
// disk and clock.
import json
import server/scenarios { Reply, TestClient, anonymous, as_user }
import ../main
import ../samples { bonus_call, clean_call, consent_design, mixed_call, support_form }

pub const first_manager: List<Text> = ["MANAGER_NAME=mia", "MANAGER_PASSWORD=mia password"]

pub fn with_server(scenario: fn()) { scenarios.run(main.main, settings: first_manager, scenario) }

// The status, and the error's code if there is one, as in "409 taken".
pub fn outcome(reply: Reply) -> Text {
  status = reply.status()
  if status < 400 { "{status}" } else { "{status} {reply.text_at("error")}" }
}

// The values of one field in a reply's list, with spaces between them.
pub fn column(reply: Reply, list: Str, field: Str) -> Text {
  List.filled_by(reply.int_at("{list}.size"), at => reply.json_at("{list}.{at}.{field}")).join(" ")
}

pub fn log_in(name: Str) -> TestClient {
  as_user(name)
    .with_login(anonymous().post("/login", "name={name}&password={name}+password", :form))
}

pub data Person { id: Text, client: TestClient }

pub fn invite(manager: TestClient, name: Str) -> Reply {
  manager.post("/people", json.object().put("name", name).finish())
}

pub fn reinvite(manager: TestClient, id: Str) -> Text {
  manager.post("/people/{id}/invitation", "").text_at("code")
}

pub fn join(code: Str, password: Str) -> Reply {
  anonymous().post("/join", json.object().put("code", code).put("password", password).finish())
}

pub fn hire(manager: TestClient, name: Str, role: Str = "agent") -> Person {
  invitation = invite(manager, name)
  id = invitation.text_at("id")
  expect join(invitation.text_at("code"), "{name} password").status() == 204
  expect manager.patch("/people/{id}", json.object().put("role", role).finish()).status() == 200
  Person { id, client: log_in(name) }
}

// A lead, two agents and the sample form.
pub data Center { mia: TestClient, lee: Person, ann: Person, bo: Person, form: Text }

pub fn open_center() -> Center {
  mia = log_in("mia")
  form = mia.post("/forms", support_form).text_at("id")
  Center { mia, lee: hire(mia, "lee", "lead"), ann: hire(mia, "ann"), bo: hire(mia, "bo"), form }
}

pub fn Center.set_role(self, person: Person, role: Str) {
  expect @mia.patch("/people/{person.id}", json.object().put("role", role).finish()).status() == 200
}

// Returns the new form's id.
pub fn Center.add_form(self, design: Str) -> Text { @mia.post("/forms", design).text_at("id") }

// Returns the new draft's path.
pub fn Center.draft(self, design: Str) -> Text {
  drafts = "/forms/{@form}/drafts"
  "{drafts}/{@lee.client.post(drafts, design).text_at("id")}"
}

pub fn Center.adopt_draft(self, draft: Str) {
  expect @lee.client.post("{draft}/adopt", "").status() == 201
}

pub fn Center.adopt(self, design: Str) { @adopt_draft(@draft(design)) }

// `answers` is a list such as "greeting=yes hold=n/a".
fn written(answers: Str) -> Map<Text, Text> {
  Map.of(answers.words().list(), pair => {
    (item, level) = pair.cut('=')
    (Text(item), Text(level else panic("each answer has a level")))
  })
}

pub fn review_body(form: Str, agent: Str, answers: Str, version: Int = 1) -> Text {
  body = json.object().put("form", form).put("version", version).put("agent", agent)
  body.put("call", "call 1").put("answers", written(answers)).finish()
}

// A JSON object with one more field, whose value is also JSON.
pub fn with_field(name: Str, value: Str, body: Str) -> Text {
  "\{{json.quote(name)}:{value},{body[1..]}"
}

// A review's body, as a correction of another.
pub fn replacing(id: Str, body: Str) -> Text { with_field("replaces", json.quote(id), body) }

pub fn Center.review(self, agent: Person, answers: Str, version: Int = 1) -> Reply {
  @lee.client.post("/reviews", review_body(@form, agent.id, answers, version))
}

// Ann's calls score 105 and 61.67 on the sample form. Returns the first one's review.
pub fn Center.review_over_and_under(self) -> Reply {
  over = @review(@ann, bonus_call)
  expect over.json_at("score") == "105.00" and @review(@ann, mixed_call).status() == 201
  over
}

pub fn scores(client: TestClient, query: Str = "") -> Text {
  column(client.get("/reviews{query}"), "reviews", "score")
}

fn range_text(reply: Reply, path: Str) -> Text {
  "{reply.json_at("{path}.low")} to {reply.json_at("{path}.high")}"
}

// A review's range and its change. `prefix` is the path to its row.
fn verdict(reply: Reply, prefix: Str = "") -> Text {
  "{range_text(reply, "{prefix}after")} {reply.text_at("{prefix}change")}"
}

// Each review's verdict and unknown items, from a trial's list. The oldest comes first.
pub fn Center.tried(self, draft: Str) -> List<Text> {
  rows = @lee.client.get("{draft}/trial/reviews")
  newest_first = List.filled_by(rows.int_at("reviews.size"), at => {
    unknown = json.decode<List<Text>>(rows.json_at("reviews.{at}.unknown"))
    "{verdict(rows, "reviews.{at}.")} [{unknown.join(" ")}]"
  })

  newest_first.reversed()
}

pub fn Center.row(self, draft: Str, review: Str) -> Reply {
  @lee.client.get("{draft}/trial/reviews/{review}")
}

// One review's verdict and choices, from its own route.
pub fn Center.outlook(self, draft: Str, review: Str) -> Text {
  row = @row(draft, review)
  "{verdict(row)} {row.json_at("choices")}"
}

pub fn Center.averages(self, draft: Str) -> Text {
  summary = @lee.client.get("{draft}/trial")
  "{summary.json_at("average_before")}, then {range_text(summary, "average_after")}"
}

// The number of reviews, and then each of the counts that they're split into.
pub fn counts(summary: Reply, prefix: Str = "") -> List<Int> {
  ["reviews", "rises", "falls", "same", "uncertain", "maybe_unscored", "unscored"].map(
    name => summary.int_at("{prefix}{name}")
  )
}

// The ids in a trial's list, through all of its pages. The summary has to count as many.
pub fn Center.sampled(self, draft: Str, query: Str) -> List<Text> {
  var ids = List<Text>(), from = ""
  loop {
    page = @lee.client.get("{draft}/trial/reviews?{query}&from={from}")
    for at in 0..page.int_at("reviews.size") { ids.push(page.text_at("reviews.{at}.id")) }
    from = json.parse(page.body).at("next").opt_text() else break
  }

  expect @lee.client.get("{draft}/trial?{query}").int_at("reviews") == ids.size
  ids
}

// The ids of two reviews of Ann and one of Bo, oldest first, and a draft that asks about consent.
pub data Audit { center: Center, kim: Person, a1: Text, a2: Text, b1: Text, draft: Text }

pub fn open_audit() -> Audit {
  center = open_center()
  Audit {
    kim: hire(center.mia, "kim", "lead"),
    a1: center.review(center.ann, clean_call).text_at("id"),
    a2: center.review(center.ann, mixed_call).text_at("id"),
    b1: center.review(center.bo, clean_call).text_at("id"),
    draft: center.draft(json.encode(consent_design())),
    center,
  }
}

pub fn follow_up(client: TestClient, draft: Str, review: Str, answers: Str) -> Reply {
  body = json.object().put("review", review).put("answers", written(answers)).finish()
  client.post("{draft}/followups", body)
}

pub fn withdraw(client: TestClient, followup: Reply) -> Int {
  client.delete("/followups/{followup.text_at("id")}").status()
}

// The follow-ups that count for a review in a trial.
pub fn Center.counted(self, draft: Str, review: Str) -> Text {
  @row(draft, review).json_at("followups")
}
