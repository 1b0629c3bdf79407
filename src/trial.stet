// Rescoring past reviews with a redesign, and adding up how they'd change.
import ./answers
import ./asking { Ways }
import ./design { Design, Item }
import ./grading
import ./history { History, PastVersion }
import ./meaning {
  Origin, could_be_scored, could_go_unscored, could_have_given, could_roughly_have_given, fills_in,
  is_over_cap, is_usable,
}
import ./rescoring { Translation }
import ./rubric { Answer, Answers, Evidence, Heard, Outlook, Range, Rubric }
import ./state { Review, State }

part lemmas/trying

pub type Change = rises | falls | same | uncertain | maybe_unscored

// A direction is only given if every score in the range agrees on it.
pub fn change_of(before: Int, after: Range) -> Change {
  claim every score in after.low..=after.high {
    match result {
      :rises => score > before
      :falls => score < before
      :same => score == before
      :uncertain => after.low < after.high and after.low <= before <= after.high
      :maybe_unscored => false
    }
  }

  if after.low > before { return :rises }
  if after.high < before { return :falls }
  if after.low == after.high { :same } else { :uncertain }
}

pub data Rescored {
  before: Int,
  after: Outlook,
  unknown: List<Text>,  // The items whose answers the review and its follow-ups don't settle.
}

// Returns none if nothing that the redesign scores applied to the call.
pub fn Rescored.change(self) -> Change? {
  match @after {
    :scored(range) => change_of(@before, range)
    :maybe_unscored(_) => :maybe_unscored
    :unscored => none
  }
}

// A redesign of one form, as the data stood at one moment.
pub type Trial {
  pub readonly state: read State,
  pub readonly form: Text,
  pub readonly redesign: Design,
  pub readonly ways: Ways,
  rubric: Rubric,
  history: History,
  translations: Map<Int, Translation> = Map(),  // from each version that's been met so far
  // Only `choices` keeps these. A whole trial may meet every version, and they can be large.
  past_versions: Map<Int, PastVersion> = Map(),
}
  claim @history.is_for(@state, @form, @redesign)
  claim if is_usable(@redesign) {
    @rubric.is_for(@redesign) and every number, translation in @translations {
      @state.origin(@form, number) is some(origin) and translation.is_between(origin, @redesign)
    }
  }

  claim every number, past in @past_versions {
    @state.origin(@form, number) is some(origin) and past.is_for(origin, @redesign)
  }

pub fn Trial.new(state: State, form: Str, take redesign: Design) -> Trial {
  Trial {
    state,
    form,
    ways: asking.ways_in(redesign),
    rubric: Rubric(redesign),
    history: History(redesign),
    redesign,
  }
}

// The answers of a review's follow-ups that count in this trial.
pub fn Trial.heard(self, review_id: Str) -> Heard { @state.heard(review_id, @ways) }

fn Trial.past_version(edit self, number: Int) -> PastVersion {
  claim identical(self, Trial { ..old self, history: @history })
  claim @state.origin(@form, number) is some(origin) and result.is_for(origin, @redesign)

  @history.past_version(@state, @form, number)
}

// The answers that a call could have had for an item of the redesign, leaving its follow-ups aside.
pub fn Trial.choices(edit self, review: Review, item: Item) -> List<Answer> {
  require review.form == @form
  claim identical(self, Trial { ..old self, history: @history, past_versions: @past_versions })
  claim @state.origin(@form, review.version) is some(origin)
    and rescoring.are_choices(result, origin, review.answers, @redesign, item)

  if not @past_versions.has(review.version) {
    @past_versions[review.version] = @past_version(review.version)
  }

  rescoring.choices(@past_versions[review.version], review.answers, @redesign, item)
}

// The same, as people write them. `id` has to be an item of the redesign.
pub fn Trial.choice_names(edit self, review: Review, id: Str) -> List<Text> {
  item = copy (@redesign.find_item(id) else panic("the item is on the redesign"))
  @choices(review, item).map(answer => answers.name_of(@redesign, item, answer))
}

pub fn Trial.rescore(edit self, review: Review, heard: Heard) -> Rescored {
  require review.form == @form
  claim result.before == review.card.score
  claim identical(self, Trial { ..old self, history: @history, translations: @translations })
  claim if is_usable(@redesign) {
    @state.origin(@form, review.version) is some(origin)
      and holds_every_score(result.after, origin, review.answers, heard, @redesign)
  }

  claim if is_usable(@redesign)
      and @state.origin(@form, review.version) is some(origin)
      and is_usable(origin.design)
      and fills_in(origin.design, review.answers) {
    is_tight(result.after, origin, review.answers, heard, @redesign)
  }

  claim if is_usable(@redesign) and result.after.range() is some(range) {
    not is_over_cap(@redesign, range.low) and not is_over_cap(@redesign, range.high)
  }

  // An exact copy of the review's own version leaves its score as it is, with nothing unknown,
  // unless a version since has outdated one of its answers.
  claim if is_usable(@redesign)
      and @state.origin(@form, review.version) is some(origin)
      and identical(origin.design, @redesign)
      and fills_in(@redesign, review.answers)
      and not meaning.has_outdated_answer(origin, review.answers, @redesign)
      and grading.grade(@redesign, review.answers) returns some(card) {
    result.after is :scored(range)
      and range.low == card.score == range.high
      and result.unknown.is_empty()
  }

  claim if is_usable(@redesign)
      and @state.origin(@form, review.version) is some(origin)
      and result.unknown.is_empty() {
    is_exact(result.after, origin, review.answers, heard, @redesign)
  }

  // This lets `a_followup_only_narrows` compare two calls.
  claim @translations.get(review.version) is some(translation)
    and (if (old @translations).get(review.version) is some(met) { identical(met, translation) })
    and if translation.evidence_with(review.answers, heard, @redesign) returns known
        and @rubric.outlook(known) returns after {
          result.after == after
        }

  if not @translations.has(review.version) {
    past = @past_version(review.version)
    @translations[review.version] = Translation(past, @redesign)
  }

  known = @translations[review.version].evidence_with(review.answers, heard, @redesign)
  unknown = unsettled_items(@redesign, known)
  after = @rubric.outlook(known)
  proof if is_usable(@redesign) and @state.origin(@form, review.version) is some(origin) {
    rescoring_holds_every_score(
      @rubric,
      @translations[review.version],
      origin,
      review.answers,
      heard,
      @redesign,
    )
    settled_answers_are_exact(
      @rubric,
      @translations[review.version],
      origin,
      review.answers,
      heard,
      @redesign,
    )
    if is_usable(origin.design) and fills_in(origin.design, review.answers) {
      rescoring_is_tight(
        @rubric,
        @translations[review.version],
        origin,
        review.answers,
        heard,
        @redesign,
      )
      if identical(origin.design, @redesign)
          and not meaning.has_outdated_answer(origin, review.answers, @redesign) {
        copying_changes_nothing(
          @rubric,
          @translations[review.version],
          origin,
          review.answers,
          heard,
        )
      }
    }
  }

  Rescored { before: review.card.score, after, unknown }
}

// With more answers heard, any range that a call still has lies within the one that it had. Nothing
// calls this.
pub fn a_followup_only_narrows(
  edit trial: Trial,
  review: Review,
  less: Heard,
  more: Heard,
) -> ProofOnly<Bool> {
  require every id, answer in less { more.get(id) == answer }
  claim result

  wide = trial.rescore(review, less).after
  narrow = trial.rescore(review, more).after
  proof rescoring_narrows(
    trial.rubric,
    trial.translations[review.version],
    review.answers,
    less,
    more,
    trial.redesign,
  )
  proof_only(narrow.is_within(wide))
}

// Both ends are the score that the call's answers earn, or it's unscored if they earn none.
pub spec fn is_exact(
  after: Outlook,
  origin: Origin,
  recorded: Answers,
  heard: Heard,
  redesign: Design,
) -> Bool {
  every actual: Answers {
    if could_have_given(origin, recorded, heard, redesign, actual)
        and grading.grade(redesign, actual) returns graded {
      match graded {
        some(card) => after is :scored(range) and range.low == card.score == range.high
        none => after is :unscored
      }
    }
  }
}

// Whatever a lead could have answered on the redesign, if that would be scored, there's a range and
// the score is in it. If it wouldn't, the call isn't one that's averaged.
pub spec fn holds_every_score(
  after: Outlook,
  origin: Origin,
  recorded: Answers,
  heard: Heard,
  redesign: Design,
) -> Bool {
  (if after is :scored(_) { not could_go_unscored(origin, recorded, heard, redesign) })
    and every actual: Answers {
      if could_have_given(origin, recorded, heard, redesign, actual)
          and grading.grade(redesign, actual) returns some(card) {
        after.range() is some(range) and range.low <= card.score <= range.high
      }
    }
}

// A call is only counted apart if it could really go either way. Any other's range ends at scores
// that it could get, allowing for the items that may count as new.
pub spec fn is_tight(
  after: Outlook,
  origin: Origin,
  recorded: Answers,
  heard: Heard,
  redesign: Design,
) -> Bool {
  match after {
    :scored(range) => could_score(range.low, origin, recorded, heard, redesign)
      and could_score(range.high, origin, recorded, heard, redesign)
    :maybe_unscored(range) => could_be_scored(origin, recorded, heard, redesign)
      and could_go_unscored(origin, recorded, heard, redesign)
      and 0 <= range.low <= range.high <= meaning.perfect_score(redesign)
    :unscored => not could_be_scored(origin, recorded, heard, redesign)
  }
}

pub spec fn could_score(
  score: Int,
  origin: Origin,
  recorded: Answers,
  heard: Heard,
  redesign: Design,
) -> Bool {
  any given: Answers {
    could_roughly_have_given(origin, recorded, heard, redesign, given)
      and meaning.is_scored(redesign, given)
      and if grading.grade(redesign, given) returns some(card) { card.score == score }
  }
}

fn unsettled_items(design: Design, known: List<List<Evidence>>) -> List<Text> {
  claim if is_all_settled(known) { result.is_empty() }
  claim if result.is_empty() and rubric.is_about(design, known) { is_all_settled(known) }

  var ids = List<Text>()
  for at, section in design.sections {
    for position, item in section.items {
      if not is_settled(known[at][position]) { ids.push(item.id) }
    }
  }

  ids
}

spec fn is_all_settled(known: List<List<Evidence>>) -> Bool {
  every section in known {
    every evidence in section { is_settled(evidence) }
  }
}

fn is_settled(evidence: Evidence) -> Bool {
  match evidence {
    :between(low, high) => low == high
    :did_not_apply => true
    :between_or_not_applicable(_, _) => false
  }
}

// Totals over some reviews. One that the redesign might not score is left out of the old average as
// well as the new, so that they're of the same calls.
pub type Tally {
  pub readonly reviews: Int = 0,
  pub readonly scored: Int = 0,
  pub readonly unscored: Int = 0,
  changes: Map<Change, Int> = Map(),
  before: Int = 0,
  low: Int = 0,
  high: Int = 0,
  averaged: ProofOnly<List<Range>> = proof_only([]),
}
  claim @scored == @averaged.size
  claim @low == @averaged.sum(range => range.low) and @high == @averaged.sum(range => range.high)

pub fn Tally.new() -> Tally { Tally {} }

pub fn Tally.add(edit self, rescored: Rescored) {
  claim @averaged
    == if rescored.after is :scored(range) { old @averaged + [range] } else { old @averaged }

  @reviews += 1
  match rescored.change() {
    some(change) => @changes.increment(change)
    none => @unscored += 1
  }

  :scored(after) = rescored.after else return
  @scored += 1
  @before += rescored.before
  @low += after.low
  @high += after.high
  @averaged = proof_only(@averaged + [after])
}

pub fn Tally.count(self, change: Change) -> Int { @changes.get(change) else 0 }

pub fn Tally.average_before(self) -> Int? { @average(@before) }

pub fn Tally.average_after(self) -> Range? {
  claim (result is none) == (@averaged.size == 0)

  Range { low: try @average(@low), high: try @average(@high) }
}

// A tie rounds up, as it does for a score.
fn Tally.average(self, total: Int) -> Int? {
  if @scored == 0 { none } else { (2 * total + @scored) / (2 * @scored) }
}

// Whatever the averaged calls really score within their ranges, their average is in the tally's,
// once it's rounded to the nearest hundredth with a tie going up.
pub proof fn real_average_is_in_range(tally: Tally, scores: [Int], average: Int) {
  require scores.size == tally.averaged.size
  require every at, range in tally.averaged { range.low <= scores[at] <= range.high }
  require every score in scores { score >= 0 }
  require (2 * average - 1) * scores.size <= 2 * scores.sum() < (2 * average + 1) * scores.size
  claim if tally.average_after() returns after {
    after is some(range) and range.low <= average <= range.high
  }

  prove tally.low <= scores.sum() <= tally.high
}

// Rounding can't take an average over a cap that each call keeps to.
pub proof fn average_is_within_the_cap(tally: Tally, redesign: Design) {
  require every range in tally.averaged {
    not is_over_cap(redesign, range.low) and not is_over_cap(redesign, range.high)
  }

  claim if tally.average_after() returns some(range) {
    not is_over_cap(redesign, range.low) and not is_over_cap(redesign, range.high)
  }

  if redesign.cap is some(cap) {
    prove tally.low <= 100 * cap * tally.scored
    prove tally.high <= 100 * cap * tally.scored
  }
}
