// Rescoring past reviews with a redesign, and adding up how they'd change.
import ./design { Design }
import ./rescoring { Translation }
import ./rubric { Evidence, Range, Rubric }
import ./state { Review, State }

pub type Change = rises | falls | same | uncertain

// A direction is only given if every score in the range agrees on it.
pub fn change_of(before: Int, after: Range) -> Change {
  claim every score in after.low..=after.high {
    match result {
      :rises => score > before
      :falls => score < before
      :same => score == before
      :uncertain => after.low < after.high and after.low <= before <= after.high
    }
  }

  if after.low > before { return :rises }
  if after.high < before { return :falls }
  if after.low == after.high { :same } else { :uncertain }
}

pub data Rescored {
  before: Int,
  after: Range?,        // None if nothing that the redesign scores applied to the call.
  unknown: List<Text>,  // The items whose answers the review doesn't settle.
}

pub type Trial {
  redesign: Design,
  rubric: Rubric,
  translations: Map<Int, Translation> = Map(),  // from each version that's been met so far
}

pub fn Trial.new(take redesign: Design) -> Trial { Trial { rubric: Rubric(redesign), redesign } }

// All of a trial's reviews have to be on one form.
pub fn Trial.rescore(edit self, state: State, review: Review) -> Rescored {
  if not @translations.has(review.version) {
    @translations[review.version] =
      Translation(state.design(review.form, review.version), @redesign)
  }

  known = @translations[review.version].evidence(review.answers)
  var unknown = List<Text>()
  for at, section in @redesign.sections {
    for position, item in section.items {
      if not is_settled(known[at][position]) { unknown.push(item.id) }
    }
  }

  Rescored { before: review.card.score, after: @rubric.range(known), unknown }
}

fn is_settled(evidence: Evidence) -> Bool {
  match evidence {
    :between(low, high) => low == high
    :did_not_apply => true
    :unrecorded => false
  }
}

// Totals over some reviews. One that the redesign can't score is left out of the old average as
// well as the new, so that they're of the same calls.
pub type Tally {
  pub readonly scored: Int = 0,
  pub readonly unscored: Int = 0,
  changes: Map<Change, Int> = Map(),
  before: Int = 0,
  low: Int = 0,
  high: Int = 0,
}

pub fn Tally.new() -> Tally { Tally {} }

pub fn Tally.add(edit self, rescored: Rescored) {
  after = rescored.after else {
    @unscored += 1
    return
  }

  @scored += 1
  @changes.increment(change_of(rescored.before, after))
  @before += rescored.before
  @low += after.low
  @high += after.high
}

pub fn Tally.count(self, change: Change) -> Int { @changes.get(change) else 0 }

pub fn Tally.average_before(self) -> Int? { @average(@before) }

pub fn Tally.average_after(self) -> Range? {
  Range { low: try @average(@low), high: try @average(@high) }
}

// A tie rounds up, as it does for a score.
fn Tally.average(self, total: Int) -> Int? {
  if @scored == 0 { none } else { (2 * total + @scored) / (2 * @scored) }
}
