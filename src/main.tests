// These tests run the real server on a simulated network, disk and clock.
import json
import tasks
import server/scenarios { Reply, kill, start }
import ./design { Design, Item }
import ./redesigns { Choice, Edit, Form, Reviewed, Said }
import ./rubric { Range }
import ./samples {
  bonus_call, clean_call, consent_design, good_call, greeted_call, mixed_call, short_form,
  support_design, support_form, with_cap,
}
import ./scenes/center {
  Center, Person, column, follow_up, hire, open_center, outcome, replacing, review_body, scores,
  with_server, withdraw,
}

test "a form or a draft may have a cap, which is a whole number from 100 to 1,000" with scenarios {
  with_server(() => {
    center = open_center()
    lee = center.lee.client
    for path in ["/forms", "/forms/{center.form}/drafts"] {
      for cap in ["100", "1000"] {
        created = lee.post(path, with_cap(cap))
        expect created.status() == 201 and created.json_at("design.cap") == cap
        expect lee.get("{path}/{created.text_at("id")}").body == created.body
      }

      for cap in ["99", "1001", "100.5", `"100"`, "0", "-100", "true", "[]", "9".repeat(30)] {
        refusal = lee.post(path, with_cap(cap))
        expect refusal.status() == 400 and refusal.text_at("field") == "cap"
      }

      uncapped = lee.post(path, with_cap("null"))
      expect uncapped.status() == 201 and not uncapped.json_at("design").contains("cap")
      expect uncapped.json_at("design") == lee.post(path, support_form).json_at("design")
    }
  })
}

test "a review scores no more than its cap, and its lines still add up" with scenarios {
  with_server(() => {
    var center = open_center()
    uncapped = center.review(center.bo, mixed_call)
    center.form = center.add_form(with_cap("100"))
    under = center.review(center.ann, mixed_call)
    expect under.json_at("score") == "61.67"
    expect under.json_at("sections") == uncapped.json_at("sections")
    expect center.review(center.ann, clean_call).json_at("score") == "100.00"
    expect center.review(center.ann, bonus_call.replace("n/a", "no")).json_at("score") == "90.00"

    over = center.review(center.ann, bonus_call)
    expect over.json_at("score") == "100.00"
    expect column(over, "sections.1.items", "deduction") == "0.00 0.00 0.00"
    expect over.json_at("sections.1.items.2")
      == `{"id":"extra","text":"Went further",`
        + `"answer":"yes","missed":false,"failed_section":false,"deduction":0.00,"bonus":0.00}`
    expect center.ann.client.get("/reviews/{over.text_at("id")}").body == over.body
    expect scores(center.ann.client) == "100.00 90.00 100.00 61.67"
  })
}

test "a review says what its cap took off, if it took anything" with scenarios {
  with_server(() => {
    var center = open_center()
    expect not center.review(center.ann, bonus_call).contains("capped")
    center.form = center.add_form(with_cap("100"))
    over = center.review(center.ann, bonus_call)
    expect over.json_at("score") == "100.00" and over.json_at("sections.1.items.2.bonus") == "0.00"
    expect over.json_at("capped") == `{"cap":100,"took_off":5.00}`
    for answers in [bonus_call.replace("n/a", "no"), clean_call, mixed_call] {
      under = center.review(center.ann, answers)
      expect under.status() == 201 and not under.contains("capped")
    }

    center.adopt(with_cap("103"))
    cut = center.review(center.ann, bonus_call, version: 2)
    expect cut.json_at("sections.1.items.2.bonus") == "3.00"
    expect cut.json_at("capped") == `{"cap":103,"took_off":2.00}`
    center.adopt(with_cap("105"))
    at_cap = center.review(center.ann, bonus_call, version: 3)
    expect at_cap.json_at("score") == "105.00" and not at_cap.contains("capped")

    expect center.ann.client.get("/reviews/{over.text_at("id")}").body == over.body
    expect not center.ann.client.get("/reviews").contains("capped")
  })
}

test "a trial caps each call, and then compares and averages them" with scenarios {
  with_server(() => {
    center = open_center()
    _ = center.review_over_and_under()
    (draft, same) = (center.draft(with_cap("100")), "61.67 to 61.67 same []")
    expect center.tried(draft) == ["100.00 to 100.00 falls []", same]
    expect center.averages(draft) == "83.34, then 80.84 to 80.84"
    expect center.tried(center.draft(with_cap("103"))) == ["103.00 to 103.00 falls []", same]
    expect center.tried(center.draft(with_cap("105"))) == ["105.00 to 105.00 same []", same]
  })
}

test "an item stays unknown where a cap leaves it no effect" with scenarios {
  with_server(() => {
    center = open_center()
    _ = center.review_over_and_under()
    var design = Design { ..support_design(), cap: 100 }
    design.sections[1].items.push(Item { id: "upsell", text: "?", scale: "yes_no", bonus: 10 })
    draft = center.draft(json.encode(design))
    expect center.tried(draft)
      == ["100.00 to 100.00 falls [upsell]", "61.67 to 71.67 uncertain [upsell]"]
    expect center.averages(draft) == "83.34, then 80.84 to 85.84"
    expect center.sampled(draft, "only=open").size == 2
  })
}

test "a follow-up counts whatever a draft's cap is" with scenarios {
  with_server(() => {
    center = open_center()
    review = center.review_over_and_under().text_at("id")
    uncapped = center.draft(json.encode(consent_design()))
    capped = center.draft(with_cap("100", json.encode(consent_design())))
    expect center.tried(uncapped)[0] == "65.00 to 105.00 uncertain [consent]"
    expect center.tried(capped)[0] == "65.00 to 100.00 falls [consent]"

    followup = follow_up(center.lee.client, uncapped, review, "consent=yes")
    expect center.tried(uncapped)[0] == "105.00 to 105.00 same []"
    expect center.tried(capped)[0] == "100.00 to 100.00 falls []"
    expect center.counted(capped, review) == "[{followup.body}]"
  })
}

test "adopting a cap changes no old review, and a trial goes by its own draft's cap"
    with scenarios {
  with_server(() => {
    center = open_center()
    (lee, old_review) = (center.lee.client, center.review_over_and_under())
    center.adopt(with_cap("100"))

    kill()
    start([])
    expect lee.get("/forms/{center.form}?version=2").int_at("design.cap") == 100
    expect not lee.get("/forms/{center.form}?version=1").json_at("design").contains("cap")
    expect center.ann.client.get("/reviews/{old_review.text_at("id")}").body == old_review.body
    uncapped = center.draft(support_form)
    expect center.tried(uncapped)[0] == "105.00 to 105.00 same []"

    capped_review = center.review(center.ann, bonus_call, version: 2).text_at("id")
    expect center.row(uncapped, capped_review).json_at("before") == "100.00"
    expect center.tried(uncapped)[2] == "105.00 to 105.00 rises []"
    expect center.tried(center.draft(with_cap("100")))[2] == "100.00 to 100.00 same []"
  })
}

test "a cap also holds for a call that might have nothing to score" with scenarios {
  with_server(() => {
    var center = open_center()
    b = Item { id: "b", text: "?", scale: "yes_no", weight: 1 }
    center.form = center.add_form(short_form([b]))
    _ = center.review(center.ann, "a=n/a b=yes x=yes")
    optional = short_form([Item { ..b, id: "c", may_not_apply: true }])
    expect center.tried(center.draft(with_cap("104", optional)))
      == ["10.00 to 104.00 maybe_unscored [c]"]
  })
}

test "a correction replaces its review, on a version that's no longer in use" with scenarios {
  with_server(() => {
    center = open_center()
    Center { lee, ann, form, .. } = center
    first = center.review(ann, mixed_call).text_at("id")
    draft = center.draft(json.encode(consent_design()))
    followup = follow_up(lee.client, draft, first, "consent=yes")
    center.adopt_draft(draft)
    expect outcome(center.review(ann, greeted_call)) == "409 other_version"

    body = replacing(first, review_body(form, ann.id, greeted_call))
    retrying = lee.client.with_header("idempotency-key", "key")
    corrected = retrying.post("/reviews", body)
    expect corrected.status() == 201 and corrected.int_at("version") == 1
    expect corrected.json_at("score") == "75.00"
    expect lee.client.get("/reviews/{first}").status() == 404
    expect withdraw(lee.client, followup) == 404
    expect center.tried(center.draft(json.encode(consent_design())))
      == ["35.00 to 75.00 uncertain [consent]"]

    expect lee.client.post("/reviews", body).status() == 404
    retried = retrying.post("/reviews", body)
    expect retried.status() == 201 and retried.body == corrected.body
    expect column(ann.client.get("/reviews"), "reviews", "id") == corrected.json_at("id")
  })
}

test "a correction that's refused leaves its review exactly as it was" with scenarios {
  with_server(() => {
    center = open_center()
    Center { mia, lee, ann, bo, form } = center
    first = center.review(ann, mixed_call)
    id = first.text_at("id")
    center.adopt(support_form)
    other_form = center.add_form(support_form)
    kim = hire(mia, "kim", "lead")
    center.set_role(ann, "manager")

    (right, all_wrong) = (review_body(form, ann.id, greeted_call), review_body("x", "x", "", 9))
    for (sender, replaces, body, status, field) in [
      (lee, "x", all_wrong, 404, ""),
      (lee, "", right, 404, ""),
      (lee, "x".repeat(20_000), right, 404, ""),
      (kim, id, right, 403, ""),
      (kim, id, all_wrong, 403, ""),
      (ann, id, right, 403, ""),
      (ann, id, review_body(form, bo.id, greeted_call), 403, ""),
      (lee, id, all_wrong, 400, "form"),
      (lee, id, review_body(other_form, ann.id, greeted_call), 400, "form"),
      (lee, id, review_body(form, "x", greeted_call, version: 2), 400, "version"),
      (lee, id, review_body(form, bo.id, greeted_call), 400, "agent"),
      (lee, id, review_body(form, lee.id, greeted_call), 400, "agent"),
      (lee, id, right.replace(`"greeting":"yes"`, `"greeting":"maybe"`), 400, "answers.greeting"),
    ] {
      reply = sender.client.post("/reviews", replacing(replaces, body))
      expect reply.status() == status and (field == "" or reply.text_at("field") == field)
      expect mia.get("/reviews/{id}").body == first.body and scores(mia) == "61.67"
    }

    corrected = mia.post("/reviews", replacing(id, right))
    expect corrected.status() == 201 and corrected.text_at("reviewer.name") == "mia"
  })
}

test "whatever fails, a call keeps either its review and follow-up, or the correction"
    with scenarios {
  with_server(() => {
    center = open_center()
    first = center.review(center.ann, mixed_call).text_at("id")
    draft = center.draft(json.encode(consent_design()))
    _ = follow_up(center.lee.client, draft, first, "consent=yes")
    center.adopt(support_form)

    lee = center.lee.client.with_header("idempotency-key", "key")
    body = replacing(first, review_body(center.form, center.ann.id, greeted_call))
    reply = simulate(() => lee.post("/reviews", body))
    corrected: List<Text> = ["35.00 to 75.00 uncertain [consent]"]
    left = center.tried(draft)
    expect left == corrected
      or (left == ["65.00 to 65.00 rises []"] and reply.end is not :status(201))
    expect lee.post("/reviews", body).status() == 201 and center.tried(draft) == corrected
  })
}

test "of two corrections and a withdrawal at once, just one takes effect" with scenarios {
  with_server(() => {
    center = open_center()
    first = center.review(center.ann, mixed_call).text_at("id")
    bodies = [greeted_call, bonus_call].map(
      answers => replacing(first, review_body(center.form, center.ann.id, answers))
    )
    statuses = simulate(only: [], () => tasks.map_index(3, i => match i {
      0 => center.lee.client.post("/reviews", bodies[0]).status()
      1 => center.mia.post("/reviews", bodies[1]).status()
      else => center.mia.delete("/reviews/{first}").status()
    }))

    expect (statuses[..], scores(center.mia)) is ([201, 404, 404], "75.00")
      | ([404, 201, 404], "105.00")
      | ([404, 404, 204], "")
  })
}

// A version of the form, the answers of three reviews on it, and what happens after those.
data Quarter { form: Form, calls: [[Choice; 4]; 3], withdraws_oldest: Bool, crashes: Bool }

// A review that hasn't been withdrawn. `call` has its answers, and `shown` is the first reply.
// `said` is what its follow-ups add to the draft that's being tried.
data Kept { agent: Person, call: Reviewed, version: Int, shown: Reply, said: Said = Map() }

// Returns none if nothing in the review applies, which is the only reason to refuse it.
fn Center.keep(self, agent: Person, in_use: Form, version: Int, choices: [Choice; 4]) -> Kept? {
  var form = copy in_use
  for at, choice in choices { form.items[at].answer = choice }
  shown = @review(agent, form.written().map((id, name) => "{id}={name}").join(" "), version)
  call = Reviewed { form }
  :scored(own_range) = call.outlook_on(form.design()) else {
    expect shown.text_at("error") == "nothing_applies"
    return none
  }

  expect shown.status() == 201 and hundredths(shown, "score") == own_range.low
  Kept { agent, call, version, shown }
}

fn hundredths(reply: Reply, path: Str) -> Int? { reply.json_at(path).replace(".", "").to_int() }

fn range_at(reply: Reply, path: Str) -> Range? {
  if reply.json_at(path) == "null" { return none }
  Range { low: try hundredths(reply, "{path}.low"), high: try hundredths(reply, "{path}.high") }
}

fn Kept.score(self) -> Int { hundredths(@shown, "score") else panic("it has a score") }

fn Kept.change_on(self, redesign: Design) -> Text {
  outlook = @call.outlook_on(redesign, @said)
  if outlook is :maybe_unscored(_) { return "maybe_unscored" }
  :scored(Range { low, high }) = outlook else return "unscored"
  if low > @score() { return "rises" }
  if high < @score() { return "falls" }
  if low == high { "same" } else { "uncertain" }
}

fn mean(scores: [Int]) -> Int? {
  if scores.is_empty() { none } else { (F64(scores.sum()) / F64(scores.size)).round().to_int() }
}

// `prefix` is the path to some totals in a trial's summary.
fn expect_totals(summary: Reply, prefix: Str, reviews: [Kept], redesign: Design) {
  expect summary.int_at("{prefix}reviews") == reviews.size
  changes = reviews.map(each => each.change_on(redesign))
  for change in ["rises", "falls", "same", "uncertain", "maybe_unscored", "unscored"] {
    expect summary.int_at("{prefix}{change}") == changes.count(each => each == change)
  }

  scored = reviews.filter(each => each.call.outlook_on(redesign, each.said) is :scored(_))
  ranges = scored.filter_map(each => each.call.outlook_on(redesign, each.said).range())
  after = range_at(summary, "{prefix}average_after")
  expect hundredths(summary, "{prefix}average_before") == mean(scored.map(each => each.score()))
  expect after?.low == mean(ranges.map(range => range.low))
  expect after?.high == mean(ranges.map(range => range.high))
}

fn expect_trial(center: Center, draft: Str, query: Str, reviews: [Kept], redesign: Design) {
  rows = center.lee.client.get("{draft}/trial/reviews{query}")
  expect rows.int_at("reviews.size") == reviews.size
  var unknown = Map<Text, Int>()
  for at, kept in reviews.reversed() {
    expect rows.text_at("reviews.{at}.id") == kept.shown.text_at("id")
    expect hundredths(rows, "reviews.{at}.before") == kept.score()
    expect range_at(rows, "reviews.{at}.after") == kept.call.outlook_on(redesign, kept.said).range()
    expect rows.json_at("reviews.{at}.change").replace("null", `"unscored"`)
      == json.quote(kept.change_on(redesign))
    expect rows.json_at("reviews.{at}.unknown")
      == json.encode(kept.call.unknown_on(redesign, kept.said))
    for id in kept.call.unknown_on(redesign, kept.said) { unknown.increment(id) }
  }

  summary = center.lee.client.get("{draft}/trial{query}")
  expect_totals(summary, "", reviews, redesign)
  expect json.decode<Map<Text, Int>>(summary.json_at("unknown")) == unknown
  by_agent = [center.ann, center.bo]
    .map(agent => reviews.filter(each => each.agent.id == agent.id))
    .filter(own => not own.is_empty())
  expect summary.int_at("agents.size") == by_agent.size
  for at, own in by_agent { expect_totals(summary, "agents.{at}.", own, redesign) }
}

test "through any history, a given score stands and a trial agrees with a plain list" (
  quarters: [Quarter; 3],
  tried: Form,
) with scenarios {
  set_time_limit(5m)
  with_server(() => {
    var center = open_center(), reviews = List<Kept>()
    for at, quarter in quarters {
      design = json.encode(quarter.form.design())
      if at == 0 {
        center.form = center.add_form(design)
      } else {
        expect center.mia.post("{center.draft(design)}/adopt", "").int_at("version") == at + 1
        for edit kept in reviews { kept.call.later.push(quarter.form.design()) }
      }

      for i, agent in [center.ann, center.bo, center.ann] {
        if center.keep(agent, quarter.form, at + 1, quarter.calls[i]) is some(kept) {
          reviews.push(kept)
        }
      }

      if quarter.withdraws_oldest and not reviews.is_empty() {
        id = reviews.remove(0).shown.text_at("id")
        expect center.mia.delete("/reviews/{id}").status() == 204
      }

      if quarter.crashes {
        kill()
        start([])
      }
    }

    redesign = tried.design()
    draft = center.draft(json.encode(redesign))
    on_second = reviews.filter(each => each.version == 2)
    of_bo = reviews.filter(each => each.agent.id == center.bo.id)
    expect_trial(center, draft, "", reviews, redesign)
    expect_trial(center, draft, "?version=2", on_second, redesign)
    expect_trial(center, draft, "?agent={center.bo.id}", of_bo, redesign)
    for kept in reviews {
      expect kept.agent.client.get("/reviews/{kept.shown.text_at("id")}").body == kept.shown.body
    }
  })
}

// Someone corrects one of the reviews, with new answers, and may get one thing wrong.
data Correcting { review: Choice, sender: Choice, answers: [Choice; 4], slip: Slip }
type Slip = nothing | other_version | other_agent | unknown_item

test "through any history, a correction either replaces its review or changes nothing" (
  versions: [Form; 3],
  calls: [Choice; 4],
  steps: [Correcting; 8],
) with scenarios {
  set_time_limit(5m)
  with_server(() => {
    var center = open_center(), reviews = List<Kept>()
    Center { mia, lee, ann, bo, .. } = copy center
    senders = [("lee", lee.client), ("mia", mia), ("kim", hire(mia, "kim", "lead").client)]
    center.form = center.add_form(json.encode(versions[0].design()))
    for at, form in versions {
      if at > 0 { center.adopt(json.encode(form.design())) }
      if center.keep(ann, form, at + 1, calls) is some(kept) { reviews.push(kept) }
    }

    if reviews.is_empty() { return }
    for step in steps {
      at = step.review % reviews.size
      var kept = copy reviews[at]
      for i, choice in step.answers { kept.call.form.items[i].answer = choice }
      var answers = kept.call.form.written().map((id, name) => "{id}={name}").join(" ")
      if step.slip is :unknown_item { answers += " 9=yes" }
      version = if step.slip is :other_version { kept.version % 3 + 1 } else { kept.version }
      agent = if step.slip is :other_agent { bo } else { ann }
      (name, sender) = senders[step.sender % 3]
      body =
        replacing(kept.shown.text_at("id"), review_body(center.form, agent.id, answers, version))
      reply = sender.post("/reviews", body)

      earned = kept.call.outlook_on(kept.call.form.design()).range()?.low
      if name != "mia" and name != kept.shown.text_at("reviewer.name") {
        expect reply.status() == 403
      } else if step.slip is not :nothing or earned is none {
        expect reply.status() == 400
      } else {
        expect reply.status() == 201 and hundredths(reply, "score") == earned
        expect reply.int_at("version") == kept.version and reply.text_at("reviewer.name") == name
        _ = reviews.remove(at)
        reviews.push(Kept { ..kept, shown: reply })
      }

      ids = reviews.reversed().map(each => each.shown.json_at("id"))
      expect column(ann.client.get("/reviews"), "reviews", "id") == ids.join(" ")
      for each in reviews {
        expect ann.client.get("/reviews/{each.shown.text_at("id")}").body == each.shown.body
      }
    }
  })
}

// A follow-up that hasn't been withdrawn, with the draft that it was given on.
data Given { review: Text, design: Design, answers: Said, shown: Reply }

fn Given.counted_on(self, review: Kept, redesign: Design) -> List<(Text, Text)> {
  if @review != review.shown.text_at("id") { return [] }
  @answers.filter_map((id, name) => {
    if redesigns.ask_alike(@design, redesign, id) { some((id, name)) } else { none }
  })
}

fn Kept.with_followups(self, followups: [Given], redesign: Design) -> Kept {
  Kept { ..self, said: Map.of_pairs(followups.flat_map(each => each.counted_on(self, redesign))) }
}

// A lead follows up a review on one of the drafts. Each item that they'd answer has a choice.
data Listening { draft: Int where 0 <= it <= 2, review: Choice, answers: [Choice?; 4], then: Upset }
type Upset = nothing | answers_a_settled_item | withdraws_oldest | crashes

fn Center.listen(self, draft: Str, design: Design, review: Kept, step: Listening) -> Given? {
  unknown = review.call.unknown_on(design, review.said)
  var answers: Said = Map()
  for at, (id, names) in review.call.choices_on(design).map((id, names) => (id, names)) {
    if step.answers[at] is some(pick)
        and (unknown.has(id) or step.then is :answers_a_settled_item) {
      answers[id] = names[pick % names.size]
    }
  }

  id = review.shown.text_at("id")
  shown = follow_up(@lee.client, draft, id, answers.map((item, name) => "{item}={name}").join(" "))
  if answers.is_empty() {
    expect shown.status() == 400
  } else if answers.any((item, _) => not unknown.has(item)) {
    expect outcome(shown) == "409 settled"
  } else {
    expect shown.status() == 201 and shown.json_at("answers") == json.encode(answers)
    return Given { review: id, design, answers, shown }
  }

  none
}

fn newest_of_each(reviews: [Kept]) -> List<Kept> {
  var newest = List<Kept>()
  for at, kept in reviews {
    if reviews[at + 1..].all(later => later.agent.id != kept.agent.id) { newest.push(kept) }
  }

  newest
}

fn expect_followed_up(center: Center, draft: Str, design: Design, all: [Kept], followups: [Given]) {
  reviews = all.map(kept => kept.with_followups(followups, design))
  open = reviews.filter(kept => not kept.call.unknown_on(design, kept.said).is_empty())
  followed_up = reviews.filter(kept => not kept.said.is_empty())
  expect_trial(center, draft, "", reviews, design)
  expect_trial(center, draft, "?only=open&per_agent=1", newest_of_each(open), design)
  expect_trial(center, draft, "?only=followed_up", followed_up, design)
  for kept in reviews {
    row = center.row(draft, kept.shown.text_at("id"))
    counted = followups.filter(each => not each.counted_on(kept, design).is_empty())
    expect row.json_at("followups") == "[{counted.map(each => each.shown.body).join(",")}]"
    choices = kept.call.choices_on(design)
    expect row.json_at("choices")
      == json.encode(Map.of(kept.call.unknown_on(design, kept.said), id => (id, choices[id])))
  }
}

test "through any history of follow-ups, each draft's trial agrees with a plain list" (
  form: Form,
  calls: [[Choice; 4]; 3],
  tried: Form,
  edits: [Edit; 2],
  steps: [Listening; 10],
) with scenarios {
  set_time_limit(5m)
  with_server(() => {
    var center = open_center(), reviews = List<Kept>(), followups = List<Given>()
    center.form = center.add_form(json.encode(form.design()))
    for i, agent in [center.ann, center.bo, center.ann] {
      if center.keep(agent, form, 1, calls[i]) is some(kept) { reviews.push(kept) }
    }

    if reviews.is_empty() { return }
    var edited = tried, designs: List<Design> = [tried.design()]
    for change in edits {
      edited.apply(change)
      designs.push(edited.design())
    }

    drafts = designs.map(design => center.draft(json.encode(design)))
    for step in steps {
      design = designs[step.draft]
      review = reviews[step.review % reviews.size].with_followups(followups, design)
      if center.listen(drafts[step.draft], design, review, step) is some(given) {
        followups.push(given)
      }

      if step.then is :withdraws_oldest and not followups.is_empty() {
        expect withdraw(center.mia, followups.remove(0).shown) == 204
      }

      if step.then is :crashes {
        kill()
        start([])
      }
    }

    for at, draft in drafts {
      expect_followed_up(center, draft, designs[at], reviews, followups)
    }

    for kept in reviews {
      expect kept.agent.client.get("/reviews/{kept.shown.text_at("id")}").body == kept.shown.body
    }
  })
}

test "an id that's too long to be anyone's is refused" with scenarios {
  with_server(() => {
    center = open_center()
    (mia, long) = (center.mia, "x".repeat(20_000))
    expect mia.post("/reviews", review_body(long, center.ann.id, good_call)).status() == 400
    expect mia.post("/reviews", review_body(center.form, long, good_call)).status() == 400
    expect mia.post("/forms/{long}/drafts", support_form).status() == 414

    fits = long[..4_000]  // A path may have 4,096 bytes.
    expect mia.post("/forms/{fits}/drafts", support_form).status() == 404
    expect mia.get("/forms/{fits}/drafts/x/trial").status() == 404
    expect mia.delete("/reviews/{fits}").status() == 404
    expect mia.patch("/people/{fits}", "\{}").status() == 404
  })
}
