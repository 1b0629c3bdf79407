// Generated histories of reviews, corrections and follow-ups, which are compared with a plain list.
import json
import server/scenarios { Reply, kill, start }
import ../design { Design }
import ../redesigns { Choice, Edit, Form, Reviewed, Said }
import ../rubric { Range }
import ./center {
  Center, Person, column, follow_up, hire, open_center, outcome, replacing, review_body,
  with_server, withdraw,
}

// A version of the form, the answers of three reviews on it, and what happens after those.
data Quarter { form: Form, calls: [[Choice; 4]; 3], withdraws_oldest: Bool, crashes: Bool }

// A review that hasn't been withdrawn. `call` has its answers, and `shown` is the first reply.
// `said` is what its follow-ups add to the draft that's being tried.
data Kept { agent: Person, call: Reviewed, version: Int, shown: Reply, said: Said = Map() }

// Returns none if nothing in the review applies, which is the only reason to refuse it.
fn Center.keep(self, agent: Person, in_use: Form, version: Int, choices: [Choice; 4]) -> Kept? {
  var form = copy in_use
  for at, choice in choices { form.items[at].answer = choice }
  shown = @review(agent, form.written().map((id, name) => "{id}={name}").join(" "), version)
  call = Reviewed { form }
  :scored(own_range) = call.outlook_on(form.design()) else {
    expect shown.text_at("error") == "nothing_applies"
    return none
  }

  expect shown.status() == 201 and hundredths(shown, "score") == own_range.low
  Kept { agent, call, version, shown }
}

fn hundredths(reply: Reply, path: Str) -> Int? { reply.json_at(path).replace(".", "").to_int() }

fn range_at(reply: Reply, path: Str) -> Range? {
  if reply.json_at(path) == "null" { return none }
  Range { low: try hundredths(reply, "{path}.low"), high: try hundredths(reply, "{path}.high") }
}

fn Kept.score(self) -> Int { hundredths(@shown, "score") else panic("it has a score") }

fn Kept.change_on(self, redesign: Design) -> Text {
  outlook = @call.outlook_on(redesign, @said)
  if outlook is :maybe_unscored(_) { return "maybe_unscored" }
  :scored(Range { low, high }) = outlook else return "unscored"
  if low > @score() { return "rises" }
  if high < @score() { return "falls" }
  if low == high { "same" } else { "uncertain" }
}

fn mean(scores: [Int]) -> Int? {
  if scores.is_empty() { none } else { (F64(scores.sum()) / F64(scores.size)).round().to_int() }
}

// `prefix` is the path to some totals in a trial's summary.
fn expect_totals(summary: Reply, prefix: Str, reviews: [Kept], redesign: Design) {
  expect summary.int_at("{prefix}reviews") == reviews.size
  changes = reviews.map(each => each.change_on(redesign))
  for change in ["rises", "falls", "same", "uncertain", "maybe_unscored", "unscored"] {
    expect summary.int_at("{prefix}{change}") == changes.count(each => each == change)
  }

  scored = reviews.filter(each => each.call.outlook_on(redesign, each.said) is :scored(_))
  ranges = scored.filter_map(each => each.call.outlook_on(redesign, each.said).range())
  after = range_at(summary, "{prefix}average_after")
  expect hundredths(summary, "{prefix}average_before") == mean(scored.map(each => each.score()))
  expect after?.low == mean(ranges.map(range => range.low))
  expect after?.high == mean(ranges.map(range => range.high))
}

fn expect_trial(center: Center, draft: Str, query: Str, reviews: [Kept], redesign: Design) {
  rows = center.lee.client.get("{draft}/trial/reviews{query}")
  expect rows.int_at("reviews.size") == reviews.size
  var unknown = Map<Text, Int>()
  for at, kept in reviews.reversed() {
    expect rows.text_at("reviews.{at}.id") == kept.shown.text_at("id")
    expect hundredths(rows, "reviews.{at}.before") == kept.score()
    expect range_at(rows, "reviews.{at}.after") == kept.call.outlook_on(redesign, kept.said).range()
    expect rows.json_at("reviews.{at}.change").replace("null", `"unscored"`)
      == json.quote(kept.change_on(redesign))
    expect rows.json_at("reviews.{at}.unknown")
      == json.encode(kept.call.unknown_on(redesign, kept.said))
    for id in kept.call.unknown_on(redesign, kept.said) { unknown.increment(id) }
  }

  summary = center.lee.client.get("{draft}/trial{query}")
  expect_totals(summary, "", reviews, redesign)
  expect json.decode<Map<Text, Int>>(summary.json_at("unknown")) == unknown
  by_agent = [center.ann, center.bo]
    .map(agent => reviews.filter(each => each.agent.id == agent.id))
    .filter(own => not own.is_empty())
  expect summary.int_at("agents.size") == by_agent.size
  for at, own in by_agent { expect_totals(summary, "agents.{at}.", own, redesign) }
}

test "through any history, a given score stands and a trial agrees with a plain list" (
  quarters: [Quarter; 3],
  tried: Form,
) with scenarios {
  set_time_limit(5m)
  with_server(() => {
    var center = open_center(), reviews = List<Kept>()
    for at, quarter in quarters {
      design = json.encode(quarter.form.design())
      if at == 0 {
        center.form = center.add_form(design)
      } else {
        expect center.mia.post("{center.draft(design)}/adopt", "").int_at("version") == at + 1
        for edit kept in reviews { kept.call.later.push(quarter.form.design()) }
      }

      for i, agent in [center.ann, center.bo, center.ann] {
        if center.keep(agent, quarter.form, at + 1, quarter.calls[i]) is some(kept) {
          reviews.push(kept)
        }
      }

      if quarter.withdraws_oldest and not reviews.is_empty() {
        id = reviews.remove(0).shown.text_at("id")
        expect center.mia.delete("/reviews/{id}").status() == 204
      }

      if quarter.crashes {
        kill()
        start([])
      }
    }

    redesign = tried.design()
    draft = center.draft(json.encode(redesign))
    on_second = reviews.filter(each => each.version == 2)
    of_bo = reviews.filter(each => each.agent.id == center.bo.id)
    expect_trial(center, draft, "", reviews, redesign)
    expect_trial(center, draft, "?version=2", on_second, redesign)
    expect_trial(center, draft, "?agent={center.bo.id}", of_bo, redesign)
    for kept in reviews {
      expect kept.agent.client.get("/reviews/{kept.shown.text_at("id")}").body == kept.shown.body
    }
  })
}

// Someone corrects one of the reviews, with new answers, and may get one thing wrong.
data Correcting { review: Choice, sender: Choice, answers: [Choice; 4], slip: Slip }

type Slip = nothing | other_version | other_agent | unknown_item

test "through any history, a correction either replaces its review or changes nothing" (
  versions: [Form; 3],
  calls: [Choice; 4],
  steps: [Correcting; 8],
) with scenarios {
  set_time_limit(5m)
  with_server(() => {
    var center = open_center(), reviews = List<Kept>()
    Center { mia, lee, ann, bo, .. } = copy center
    senders = [("lee", lee.client), ("mia", mia), ("kim", hire(mia, "kim", "lead").client)]
    center.form = center.add_form(json.encode(versions[0].design()))
    for at, form in versions {
      if at > 0 { center.adopt(json.encode(form.design())) }
      if center.keep(ann, form, at + 1, calls) is some(kept) { reviews.push(kept) }
    }

    if reviews.is_empty() { return }
    for step in steps {
      at = step.review % reviews.size
      var kept = copy reviews[at]
      for i, choice in step.answers { kept.call.form.items[i].answer = choice }
      var answers = kept.call.form.written().map((id, name) => "{id}={name}").join(" ")
      if step.slip is :unknown_item { answers += " 9=yes" }
      version = if step.slip is :other_version { kept.version % 3 + 1 } else { kept.version }
      agent = if step.slip is :other_agent { bo } else { ann }
      (name, sender) = senders[step.sender % 3]
      body =
        replacing(kept.shown.text_at("id"), review_body(center.form, agent.id, answers, version))
      reply = sender.post("/reviews", body)

      earned = kept.call.outlook_on(kept.call.form.design()).range()?.low
      if name != "mia" and name != kept.shown.text_at("reviewer.name") {
        expect reply.status() == 403
      } else if step.slip is not :nothing or earned is none {
        expect reply.status() == 400
      } else {
        expect reply.status() == 201 and hundredths(reply, "score") == earned
        expect reply.int_at("version") == kept.version and reply.text_at("reviewer.name") == name
        _ = reviews.remove(at)
        reviews.push(Kept { ..kept, shown: reply })
      }

      ids = reviews.reversed().map(each => each.shown.json_at("id"))
      expect column(ann.client.get("/reviews"), "reviews", "id") == ids.join(" ")
      for each in reviews {
        expect ann.client.get("/reviews/{each.shown.text_at("id")}").body == each.shown.body
      }
    }
  })
}

// A follow-up that hasn't been withdrawn, with the draft that it was given on.
data Given { review: Text, design: Design, answers: Said, shown: Reply }

fn Given.counted_on(self, review: Kept, redesign: Design) -> List<(Text, Text)> {
  if @review != review.shown.text_at("id") { return [] }
  @answers.filter_map((id, name) => {
    if redesigns.ask_alike(@design, redesign, id) { some((id, name)) } else { none }
  })
}

fn Kept.with_followups(self, followups: [Given], redesign: Design) -> Kept {
  Kept { ..self, said: Map.of_pairs(followups.flat_map(each => each.counted_on(self, redesign))) }
}

// A lead follows up a review on one of the drafts. Each item that they'd answer has a choice.
data Listening { draft: Int where 0 <= it <= 2, review: Choice, answers: [Choice?; 4], then: Upset }

type Upset = nothing | answers_a_settled_item | withdraws_oldest | crashes

fn Center.listen(self, draft: Str, design: Design, review: Kept, step: Listening) -> Given? {
  unknown = review.call.unknown_on(design, review.said)
  var answers: Said = Map()
  for at, (id, names) in review.call.choices_on(design).map((id, names) => (id, names)) {
    if step.answers[at] is some(pick)
        and (unknown.has(id) or step.then is :answers_a_settled_item) {
      answers[id] = names[pick % names.size]
    }
  }

  id = review.shown.text_at("id")
  shown = follow_up(@lee.client, draft, id, answers.map((item, name) => "{item}={name}").join(" "))
  if answers.is_empty() {
    expect shown.status() == 400
  } else if answers.any((item, _) => not unknown.has(item)) {
    expect outcome(shown) == "409 settled"
  } else {
    expect shown.status() == 201 and shown.json_at("answers") == json.encode(answers)
    return Given { review: id, design, answers, shown }
  }

  none
}

fn newest_of_each(reviews: [Kept]) -> List<Kept> {
  var newest = List<Kept>()
  for at, kept in reviews {
    if reviews[at + 1..].all(later => later.agent.id != kept.agent.id) { newest.push(kept) }
  }

  newest
}

fn expect_followed_up(center: Center, draft: Str, design: Design, all: [Kept], followups: [Given]) {
  reviews = all.map(kept => kept.with_followups(followups, design))
  open = reviews.filter(kept => not kept.call.unknown_on(design, kept.said).is_empty())
  followed_up = reviews.filter(kept => not kept.said.is_empty())
  expect_trial(center, draft, "", reviews, design)
  expect_trial(center, draft, "?only=open&per_agent=1", newest_of_each(open), design)
  expect_trial(center, draft, "?only=followed_up", followed_up, design)
  for kept in reviews {
    row = center.row(draft, kept.shown.text_at("id"))
    counted = followups.filter(each => not each.counted_on(kept, design).is_empty())
    expect row.json_at("followups") == "[{counted.map(each => each.shown.body).join(",")}]"
    choices = kept.call.choices_on(design)
    expect row.json_at("choices")
      == json.encode(Map.of(kept.call.unknown_on(design, kept.said), id => (id, choices[id])))
  }
}

test "through any history of follow-ups, each draft's trial agrees with a plain list" (
  form: Form,
  calls: [[Choice; 4]; 3],
  tried: Form,
  edits: [Edit; 2],
  steps: [Listening; 10],
) with scenarios {
  set_time_limit(5m)
  with_server(() => {
    var center = open_center(), reviews = List<Kept>(), followups = List<Given>()
    center.form = center.add_form(json.encode(form.design()))
    for i, agent in [center.ann, center.bo, center.ann] {
      if center.keep(agent, form, 1, calls[i]) is some(kept) { reviews.push(kept) }
    }

    if reviews.is_empty() { return }
    var edited = tried, designs: List<Design> = [tried.design()]
    for change in edits {
      edited.apply(change)
      designs.push(edited.design())
    }

    drafts = designs.map(design => center.draft(json.encode(design)))
    for step in steps {
      design = designs[step.draft]
      review = reviews[step.review % reviews.size].with_followups(followups, design)
      if center.listen(drafts[step.draft], design, review, step) is some(given) {
        followups.push(given)
      }

      if step.then is :withdraws_oldest and not followups.is_empty() {
        expect withdraw(center.mia, followups.remove(0).shown) == 204
      }

      if step.then is :crashes {
        kill()
        start([])
      }
    }

    for at, draft in drafts {
      expect_followed_up(center, draft, designs[at], reviews, followups)
    }

    for kept in reviews {
      expect kept.agent.client.get("/reviews/{kept.shown.text_at("id")}").body == kept.shown.body
    }
  })
}
