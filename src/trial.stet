// Rescoring past reviews with a redesign, and adding up how they'd change.
import ./design { Design }
import ./grading
import ./meaning { could_go_unscored, could_have_given, fills_in, is_usable }
import ./rescoring { Translation }
import ./rubric { Answers, Evidence, Range, Rubric }
import ./state { Review, State }

part lemmas/trying

pub type Change = rises | falls | same | uncertain

// A direction is only given if every score in the range agrees on it.
pub fn change_of(before: Int, after: Range) -> Change {
  claim every score in after.low..=after.high {
    match result {
      :rises => score > before
      :falls => score < before
      :same => score == before
      :uncertain => after.low < after.high and after.low <= before <= after.high
    }
  }

  if after.low > before { return :rises }
  if after.high < before { return :falls }
  if after.low == after.high { :same } else { :uncertain }
}

pub data Rescored {
  before: Int,
  after: Range?,        // None if nothing that the redesign scores applied to the call.
  unknown: List<Text>,  // The items whose answers the review doesn't settle.
}

// A redesign of one form, as the data stood at one moment.
pub type Trial {
  pub readonly state: read State,
  pub readonly form: Text,
  pub readonly redesign: Design,
  rubric: Rubric,
  translations: Map<Int, Translation> = Map(),  // from each version that's been met so far
}
  claim if is_usable(@redesign) {
    @rubric.is_for(@redesign) and every number, translation in @translations {
      @state.versions.row((@form, number)) is some(version)
        and translation.is_between(version.design, @redesign)
    }
  }

pub fn Trial.new(state: State, form: Str, take redesign: Design) -> Trial {
  Trial { state, form, rubric: Rubric(redesign), redesign }
}

pub fn Trial.rescore(edit self, review: Review) -> Rescored {
  require review.form == @form
  claim result.before == review.card.score
  claim identical(self, Trial { ..old self, translations: @translations })
  claim if is_usable(@redesign) {
    @state.versions.row((@form, review.version)) is some(version)
      and holds_every_score(result.after, version.design, review.answers, @redesign)
  }

  // A call that's averaged would get a score.
  claim if is_usable(@redesign) and result.after is not none {
    @state.versions.row((@form, review.version)) is some(version)
      and not could_go_unscored(version.design, review.answers, @redesign)
  }

  claim if is_usable(@redesign)
      and @state.versions.row((@form, review.version)) is some(version)
      and is_usable(version.design)
      and fills_in(version.design, review.answers)
      and result.after is some(range) {
    is_tight(range, version.design, review.answers, @redesign)
  }

  if not @translations.has(review.version) {
    @translations[review.version] = Translation(@state.design(@form, review.version), @redesign)
  }

  known = @translations[review.version].evidence(review.answers)
  var unknown = List<Text>()
  for at, section in @redesign.sections {
    for position, item in section.items {
      if not is_settled(known[at][position]) { unknown.push(item.id) }
    }
  }

  after = @rubric.range(known)
  proof if is_usable(@redesign) and @state.versions.row((@form, review.version)) is some(version) {
    rescoring_holds_every_score(
      @rubric,
      @translations[review.version],
      version.design,
      review.answers,
      @redesign,
    )
    if is_usable(version.design) and fills_in(version.design, review.answers) {
      rescoring_is_tight(
        @rubric,
        @translations[review.version],
        version.design,
        review.answers,
        @redesign,
      )
    }
  }

  Rescored { before: review.card.score, after, unknown }
}

// Whatever a lead could have answered on the redesign, if that would be scored, there's a range and
// the score is in it.
pub spec fn holds_every_score(
  after: Range?,
  original: Design,
  recorded: Answers,
  redesign: Design,
) -> Bool {
  every actual: Answers {
    if could_have_given(original, recorded, redesign, actual)
        and grading.grade(redesign, actual) returns some(card) {
      after is some(range) and range.low <= card.score <= range.high
    }
  }
}

// Each end of the range is the score of answers that a lead could have given. The best of those may
// leave nothing to score, though (NOTES.md).
pub spec fn is_tight(range: Range, original: Design, recorded: Answers, redesign: Design) -> Bool {
  (any worst: Answers {
    could_have_given(original, recorded, redesign, worst)
      and meaning.is_scored(redesign, worst)
      and if grading.grade(redesign, worst) returns some(card) { card.score == range.low }
  })
    and any best: Answers {
      could_have_given(original, recorded, redesign, best)
        and if grading.grade(redesign, best) returns some(card) { card.score == range.high }
    }
}

fn is_settled(evidence: Evidence) -> Bool {
  match evidence {
    :between(low, high) => low == high
    :did_not_apply => true
    :unrecorded => false
  }
}

// Totals over some reviews. One that the redesign can't score is left out of the old average as
// well as the new, so that they're of the same calls.
pub type Tally {
  pub readonly scored: Int = 0,
  pub readonly unscored: Int = 0,
  changes: Map<Change, Int> = Map(),
  before: Int = 0,
  low: Int = 0,
  high: Int = 0,
}

pub fn Tally.new() -> Tally { Tally {} }

pub fn Tally.add(edit self, rescored: Rescored) {
  after = rescored.after else {
    @unscored += 1
    return
  }

  @scored += 1
  @changes.increment(change_of(rescored.before, after))
  @before += rescored.before
  @low += after.low
  @high += after.high
}

pub fn Tally.count(self, change: Change) -> Int { @changes.get(change) else 0 }

pub fn Tally.average_before(self) -> Int? { @average(@before) }

pub fn Tally.average_after(self) -> Range? {
  Range { low: try @average(@low), high: try @average(@high) }
}

// A tie rounds up, as it does for a score.
fn Tally.average(self, total: Int) -> Int? {
  if @scored == 0 { none } else { (2 * total + @scored) / (2 * @scored) }
}
