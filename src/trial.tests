import ./answers
import ./grading
import ./redesigns { Choice, Edit, Form, Reviewed, Ruler, Said }
import ./state { Version }

test "a change is uncertain if the range includes the old score and another" {
  expect change_of(50, Range { low: 51, high: 60 }) is :rises
  expect change_of(50, Range { low: 40, high: 49 }) is :falls
  expect change_of(50, Range { low: 50, high: 50 }) is :same
  expect change_of(50, Range { low: 50, high: 60 }) is :uncertain
}

test "averages leave out a review that the redesign might not score" {
  var tally = Tally()
  tally.add(Rescored { before: 0, after: :unscored, unknown: [] })
  tally.add(Rescored { before: 0, after: :maybe_unscored(Range { low: 1, high: 2 }), unknown: [] })
  expect tally.average_before() is none and tally.average_after() is none

  tally.add(Rescored {
    before: 50_00,
    after: :scored(Range { low: 40_00, high: 60_00 }),
    unknown: [],
  })

  tally.add(Rescored {
    before: 70_01,
    after: :scored(Range { low: 80_00, high: 80_01 }),
    unknown: [],
  })

  expect tally.reviews == 4 and tally.scored == 2 and tally.unscored == 1
  expect tally.average_before() == 60_01
  expect tally.average_after() == Range { low: 60_00, high: 70_01 }
  expect Change.all.map(change => tally.count(change)) == [1, 0, 0, 1, 1]
}

// Returns none if the server would refuse the review, because nothing in it applies.
fn review_on(form: Form, version: Int) -> Review? {
  given = answers.read(form.design(), form.written())
  Review {
    form: "form",
    version,
    reviewer: "lee",
    call: "1",
    comment: "",
    submitted_at: Moment.epoch(),
    answers: given,
    card: try grading.grade(form.design(), given),
  }
}

fn state_with(versions: [Form]) -> State {
  var state = State {}
  for at, form in versions {
    form.design().check()
    version = Version { design: form.design(), adopted_by: "lee", adopted_at: Moment.epoch() }
    state.versions.insert(("form", at + 1), version)
  }

  state
}

fn reviewed_on(versions: [Form], at: Int) -> Reviewed {
  Reviewed { form: versions[at], later: versions[at + 1..].map(form => form.design()) }
}

// Tries the draft on one review from each version, and compares the results with the model's.
fn expect_as_modeled(versions: [Form], draft: Form) {
  state = state_with(versions)
  redesign = draft.design()
  redesign.check()
  var trial = Trial(state, "form", redesign)
  for turn in 0..2 * versions.size {  // A version that's met again comes from the trial's cache.
    at = (turn + 1) % versions.size
    review = review_on(versions[at], at + 1) else continue
    reviewed = reviewed_on(versions, at)
    expect trial.rescore(review, Map()) == Rescored {
      before: review.card.score,
      after: reviewed.outlook_on(redesign),
      unknown: reviewed.unknown_on(redesign),
    }

    for id, names in reviewed.choices_on(redesign) {
      expect trial.choice_names(review, id) == names
    }
  }
}

test "any redesign gives the least and the most that the call could have scored" (
  versions: [Form; 3],
  draft: Form,
) {
  expect_as_modeled(versions, draft)
}

test "so does one that's an edited copy of the form in use" (first: Form, edits: [[Edit; 2]; 3]) {
  var forms: List<Form> = [first]
  for changes in edits {
    var form = forms[forms.size - 1]
    for change in changes { form.apply(change) }
    forms.push(form)
  }

  expect_as_modeled(forms[..3], forms[3])
}

// Those edits seldom come back to the same item, and these always do.
type Rework = keep | convert([Choice; 3]) | drop_conversions | rescale(Ruler) | toggle_dropped

// The first form, and then each form that reworking its item "1" leads to.
fn reworked(first: Form, steps: [Rework]) -> List<Form> {
  var form = copy first
  form.items[1].is_dropped = false
  var forms: List<Form> = [form]
  for step in steps {
    form.apply(match step {
      :keep => :reorder
      :convert(choices) => :convert(1, choices)
      :drop_conversions => :drop_conversions
      :rescale(ruler) => :change_scale(1, ruler)
      :toggle_dropped => :toggle_dropped(1)
    })

    forms.push(form)
  }

  forms
}

test "so does any draft of a form whose item is reworked again and again" (
  first: Form,
  steps: [Rework; 4],
  copied: Choice,
) {
  forms = reworked(first, steps)
  expect_as_modeled(forms[..4], forms[4])
  expect_as_modeled(forms, forms[copied % 5])
}

// What the trial of `draft` says that the first version's review could be, for item "1".
fn levels_on(versions: [Form], draft: Form) -> Set<Text>? {
  state = state_with(versions)
  _ = try draft.design().find_item("1")
  var trial = Trial(state, "form", draft.design())
  choices = trial.choice_names(try review_on(versions[0], 1), "1")
  Set.of(choices.filter(name => name != "n/a"))
}

test "what an adopted version said an answer could be, no trial on its level names forgets" (
  first: Form,
  steps: [Rework; 4],
) {
  forms = reworked(first, steps)
  names = forms.map(form => Set.of(form.items[1].ruler.names.words().list()))
  for adopted in 1..forms.size {
    said = levels_on(forms[..adopted], forms[adopted]) else continue
    if names[adopted] != names[0] or said == Set.of([forms[0].written()["1"]]) { continue }
    for at, draft in forms {
      if names[at] == names[0] and levels_on(forms, draft) is some(levels) {
        expect levels.has_all(said)
      }
    }
  }
}

test "whatever wasn't recorded, the averaged calls get scores, and their average is in range" (
  versions: [Form; 3],
  draft: Form,
) {
  state = state_with(versions)
  var trial = Trial(state, "form", draft.design()), tally = Tally(), totals = Set.of([0])
  for at, form in versions {
    review = review_on(form, at + 1) else continue
    averaged = tally.scored
    tally.add(trial.rescore(review, Map()))
    if tally.scored == averaged { continue }
    scores = reviewed_on(versions, at).scores_on(draft.design())
    expect not scores.has(none)
    totals =
      Set.of(scores.filter_map(score => score).flat_map(score => totals.map(sum => sum + score)))
  }

  range = tally.average_after() else return
  for total in totals {
    expect F64(range.low) <= (F64(total) / F64(tally.scored)).round() <= F64(range.high)
  }
}

test "a redesign that changes nothing changes no score" (form: Form) {
  state = state_with([form])
  review = review_on(form, 1) else return
  score = review.card.score
  var trial = Trial(state, "form", form.design())
  expect trial.rescore(review, Map())
    == Rescored { before: score, after: :scored(Range { low: score, high: score }), unknown: [] }
}

// Answers the review's unknown items one at a time, with the choices that `picks` selects.
fn expect_to_narrow(form: Form, draft: Form, picks: [Choice; 4]) {
  (state, redesign) = (state_with([form]), draft.design())
  review = review_on(form, 1) else return
  reviewed = Reviewed { form }
  var trial = Trial(state, "form", redesign), said: Said = Map(), heard: Heard = Map()
  var rescored = trial.rescore(review, heard)
  for pick in picks {
    if rescored.unknown.is_empty() { break }
    id = rescored.unknown[pick % rescored.unknown.size]
    item = redesign.find_item(id) else panic("it's on the draft")
    names = reviewed.choices_on(redesign)[id]
    at = pick / 4 % names.size
    said[id] = names[at]
    heard[id] = trial.choices(review, item)[at]

    wider = rescored.after.range()
    rescored = trial.rescore(review, heard)
    expect rescored.after == reviewed.outlook_on(redesign, said)
    expect rescored.unknown == reviewed.unknown_on(redesign, said)
    if rescored.after.range() is some(range) {
      expect wider is some(was) and was.low <= range.low <= range.high <= was.high
    }
  }

  written =
    Map.of_pairs(reviewed.choices_on(redesign).map((id, names) => (id, said.get(id) else names[0])))
  expect rescored.after == match grading.grade(redesign, answers.read(redesign, written)) {
    some(card) => :scored(Range { low: card.score, high: card.score })
    none => :unscored
  }
}

test "each answer that's heard narrows a range, until it's the score that they earn" (
  form: Form,
  draft: Form,
  picks: [Choice; 4],
) {
  expect_to_narrow(form, draft, picks)
}

test "so it does on an edited copy of the form" (form: Form, edits: [Edit; 3], picks: [Choice; 4]) {
  var draft = form
  for change in edits { draft.apply(change) }
  expect_to_narrow(form, draft, picks)
}
