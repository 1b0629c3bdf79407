// These tests break each rule in `State.rules` on purpose. The routes never do, so nothing else
// would notice if a rule were weakened or removed.
import ./access { Role }
import ./rubric { Rubric }
import ./samples { support_design }

// Returns whether the rules let this person make this edit to a State that has one form, a draft
// of it, Lee's review of Ann, and Kim's follow-up of its item "a".
fn is_allowed(user_id: Str, role: Role, make_edit: fn(edit State)) -> Bool {
  var before = State {}
  add_version(edit before, 1)
  before.drafts.insert(("form", "1"), draft_of(1))
  before.reviews.insert("1", review_of("ann", by: "lee"))
  before.followups.insert(("1", "1"), followup_by("kim", "a"))
  var after = copy before, tx = saved_state.fake_tx(user_id, Moment.epoch(), rank(role))
  make_edit(edit after)
  saved_state.run_rules(before, after, edit tx)
  tx.broken_rule is none
}

fn add_version(edit state: State, number: Int) {
  version = Version { design: support_design(), adopted_by: "lee", adopted_at: Moment.epoch() }
  state.versions.insert(("form", number), version)
}

fn draft_of(version: Int) -> Draft {
  Draft { design: support_design(), replaces: version, created_at: Moment.epoch() }
}

fn review_of(agent: Str, by: Str, version: Int = 1) -> Private<Review> {
  answers: Answers = [List.filled(2, :level(1)), List.filled(3, :level(1))]
  Private(agent, Review {
    form: "form",
    version,
    reviewer: by,
    call: "1",
    comment: "",
    submitted_at: Moment.epoch(),
    answers,
    card: Rubric(support_design()).sheet(answers).scorecard(),
  })
}

fn followup_by(reviewer: Str, item: Str, may_not_apply: Bool = false) -> Followup {
  given = FollowupAnswer {
    name: "no",
    answer: :level(0),
    way: Way { may_not_apply, scale: [0; 32] },
  }

  Followup { reviewer, submitted_at: Moment.epoch(), answers: Map.of_pairs([(item, given)]) }
}

test "an adopted version never changes" {
  expect not is_allowed("lee", :manager, state => state.versions.remove(("form", 1)))
  expect not is_allowed("lee", :manager, state => {
    _ = state.versions.update(("form", 1), version => { version.design.title = "Other" })
  })
}

test "only a lead adopts a version, and it's the form's next" {
  expect is_allowed("lee", :lead, state => add_version(edit state, 2))
  expect not is_allowed("lee", :lead, state => add_version(edit state, 3))
  expect not is_allowed("ann", :agent, state => add_version(edit state, 2))
}

test "a lead reviews someone else, in their own name and on the current version" {
  expect is_allowed("lee", :lead, state => state.reviews.put("2", review_of("ann", "lee")))
  expect not is_allowed("bo", :agent, state => state.reviews.put("2", review_of("ann", "bo")))
  expect not is_allowed("lee", :manager, state => state.reviews.put("2", review_of("lee", "lee")))
  expect not is_allowed("lou", :lead, state => state.reviews.put("2", review_of("ann", "lee")))
  expect not is_allowed("lee", :lead, state => state.reviews.put("2", review_of("ann", "lee", 2)))
}

// Lee's review of Ann, whose only miss is the solution, with a scorecard from elsewhere.
fn review_scored_as(design: Design, answers: Answers) -> Private<Review> {
  stored = review_of("ann", by: "lee")
  review = stored.read(private_rows.read_as("ann")) else panic("it's hers")
  Private("ann", Review { ..review, card: Rubric(design).sheet(answers).scorecard() })
}

test "a review has the scorecard that its answers earn, on its own version" {
  answers: Answers = [List.filled(2, :level(1)), List.filled(3, :level(1))]
  earned = review_scored_as(support_design(), answers)
  expect is_allowed("lee", :lead, state => state.reviews.put("2", earned))

  other_answers: Answers = [List.filled(2, :level(1)), [:level(1), :level(0), :level(0)]]
  for_other_answers = review_scored_as(support_design(), other_answers)
  expect not is_allowed("lee", :lead, state => state.reviews.put("2", for_other_answers))

  var reweighted = support_design()
  reweighted.sections[0].weight = 90
  for_other_form = review_scored_as(reweighted, answers)
  expect not is_allowed("lee", :lead, state => state.reviews.put("2", for_other_form))
}

test "a review is never edited" {
  expect not is_allowed("lee", :manager, state => state.reviews.put("1", review_of("bo", "lee")))
}

fn withdraw_followup(edit state: State) { state.followups.remove(("1", "1")) }

fn withdraw_review(edit state: State) {
  withdraw_followup(edit state)
  state.reviews.remove("1")
}

test "a review is withdrawn by its reviewer or a manager, and never by its agent" {
  expect is_allowed("lee", :lead, withdraw_review)
  expect is_allowed("mia", :manager, withdraw_review)
  expect not is_allowed("lou", :lead, withdraw_review)
  expect not is_allowed("lee", :agent, withdraw_review)
  expect not is_allowed("ann", :manager, withdraw_review)
}

// Returns whether Lee may adopt a version and add this review, with or without withdrawing his.
fn may_add_late(review: Private<Review>, withdraws: Bool) -> Bool {
  is_allowed("lee", :lead, state => {
    add_version(edit state, 2)
    state.reviews.put("2", review)
    if withdraws { withdraw_review(edit state) }
  })
}

test "a review is only added on an old version in place of its agent's review there" {
  expect may_add_late(review_of("ann", "lee"), withdraws: true)
  expect not may_add_late(review_of("ann", "lee"), withdraws: false)
  expect not may_add_late(review_of("bo", "lee"), withdraws: true)
}

test "only a lead adds or removes a draft, and nobody edits one" {
  expect is_allowed("lee", :lead, state => state.drafts.put(("form", "2"), draft_of(1)))
  expect is_allowed("lee", :lead, state => state.drafts.remove(("form", "1")))
  expect not is_allowed("ann", :agent, state => state.drafts.put(("form", "2"), draft_of(1)))
  expect not is_allowed("ann", :agent, state => state.drafts.remove(("form", "1")))
  expect not is_allowed("mia", :manager, state => state.drafts.put(("form", "1"), draft_of(2)))
}

test "only a manager invites someone, in their own name" {
  expect is_allowed("mia", :manager, state => state.inviters.put("bo", "mia"))
  expect not is_allowed("mia", :manager, state => state.inviters.put("bo", "max"))
  expect not is_allowed("lee", :lead, state => state.inviters.put("bo", "lee"))
}

fn may_save(user_id: Str, role: Role, key: (Text, Text), followup: Followup) -> Bool {
  is_allowed(user_id, role, state => state.followups.put(key, followup))
}

test "a lead follows up a review of someone else, in their own name, and nobody edits that" {
  expect may_save("lee", :lead, ("1", "2"), followup_by("lee", "b"))
  expect not may_save("bo", :agent, ("1", "2"), followup_by("bo", "b"))
  expect not may_save("ann", :manager, ("1", "2"), followup_by("ann", "b"))
  expect not may_save("lou", :lead, ("1", "2"), followup_by("lee", "b"))
  expect not may_save("lee", :lead, ("no such review", "2"), followup_by("lee", "b"))
  expect not may_save("kim", :manager, ("1", "1"), followup_by("kim", "b"))
}

test "an item only gets a second answer if it's asked another way" {
  expect not may_save("lee", :lead, ("1", "2"), followup_by("lee", "a"))
  expect may_save("lee", :lead, ("1", "2"), followup_by("lee", "a", may_not_apply: true))
}

test "a follow-up is withdrawn by its reviewer or a manager, and never by the call's agent" {
  expect is_allowed("kim", :lead, withdraw_followup)
  expect is_allowed("mia", :manager, withdraw_followup)
  expect not is_allowed("lee", :lead, withdraw_followup)
  expect not is_allowed("kim", :agent, withdraw_followup)
  expect not is_allowed("ann", :manager, withdraw_followup)
}

test "withdrawing a review withdraws its follow-ups" {
  expect not is_allowed("lee", :lead, state => state.reviews.remove("1"))
}
