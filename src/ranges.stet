// The scores that a call could have, when some of its answers aren't known.
//
// Improving an answer never lowers a score, so the two ends of the range come from giving every
// item its worst possible answer, and then its best.
part of rubric

// What's known of an answer. An unrecorded one may be any level, or may not have applied.
pub type Evidence = between(Level, Level) | did_not_apply | unrecorded

pub data Range { low: Int, high: Int }

pub spec fn Evidence.allows(self, answer: Answer) -> Bool {
  match self {
    :between(low, high) => answer is :level(level) and low <= level <= high
    :did_not_apply => answer is :not_applicable
    :unrecorded => true
  }
}

pub spec fn allows_all(known: List<List<Evidence>>, answers: Answers) -> Bool {
  known.size == answers.size and every at in 0..known.size {
    known[at].size == answers[at].size
      and every i in 0..known[at].size { known[at][i].allows(answers[at][i]) }
  }
}

// Returns none if nothing that's scored can have applied.
pub fn Rubric.range(self, known: List<List<Evidence>>) -> Range? {
  lowest = @sheet(@extreme(known, :worst))
  if not lowest.applies() { return none }
  Range { low: lowest.score(), high: @sheet(@extreme(known, :best)).score() }
}

type End = worst | best

fn Rubric.extreme(self, known: List<List<Evidence>>, end: End) -> Answers {
  claim result.size == @sections.size
  claim every at in 0..result.size { result[at] == @sections[at].extreme(known[at], end) }

  List.filled_by(@sections.size, at => @sections[at].extreme(known[at], end))
}

fn RubricSection.extreme(self, known: [Evidence], end: End) -> List<Answer> {
  claim result.size == @rules.size
  claim every at in 0..result.size { result[at] == @rules[at].extreme(known[at], end) }

  List.filled_by(@rules.size, at => @rules[at].extreme(known[at], end))
}

fn Rule.extreme(self, known: Evidence, end: End) -> Answer {
  match (known, end) {
    (:between(low, _), :worst) => :level(low)
    (:between(_, high), :best) => :level(high)
    (:unrecorded, :worst) => :level(0)
    (:unrecorded, :best) => :level(@credits.size - 1)
    (:did_not_apply, _) => :not_applicable
  }
}

pub proof fn range_holds_every_possible_score(
  rubric: Rubric,
  known: List<List<Evidence>>,
  actual: Answers,
) {
  require rubric.fits(actual) and allows_all(known, actual)
  claim if rubric.range(known) returns some(range) {
    range.low <= rubric.sheet(actual).score() <= range.high
  }

  if rubric.range(known) returns some(_) {
    improving_never_lowers_a_score(rubric, rubric.extreme(known, :worst), actual)
    improving_never_lowers_a_score(rubric, actual, rubric.extreme(known, :best))
  }
}

// A call only goes without a range if no answers that it could have had would be scored.
pub proof fn no_range_means_no_score(rubric: Rubric, known: List<List<Evidence>>, actual: Answers) {
  require rubric.fits(actual) and allows_all(known, actual)
  claim if rubric.range(known) returns none { not rubric.sheet(actual).applies() }

  if rubric.range(known) returns none {
    spec lowest = rubric.sheet(rubric.extreme(known, :worst))
    spec sheet = rubric.sheet(actual)
    prove every at in 0..actual.size { not sheet.sections[at].applies() } by {
      prove not lowest.sections[at].applies()
      scoring.applies_if_an_item_does(sheet.sections[at])
    }
  }
}

// Whether each answer is at one end of what's known of it.
pub spec fn is_an_end(design: Design, known: List<List<Evidence>>, answers: Answers) -> Bool {
  answers.size == known.size == design.sections.size and every at, section in design.sections {
    answers[at].size == known[at].size == section.items.size and every i, item in section.items {
      match known[at][i] {
        :between(low, high) => answers[at][i] is :level(level) and (level == low or level == high)
        :did_not_apply => answers[at][i] is :not_applicable
        :unrecorded => answers[at][i] is :level(level) and level < levels_for(design, item).size
      }
    }
  }
}

pub proof fn range_ends_at_scores(rubric: Rubric, design: Design, known: List<List<Evidence>>) {
  require rubric.is_for(design) and known.size == design.sections.size
  require every at, section in design.sections { known[at].size == section.items.size }
  claim if rubric.range(known) returns some(range) {
    (any worst: Answers {
      is_an_end(design, known, worst)
        and rubric.fits(worst)
        and rubric.sheet(worst).applies()
        and rubric.sheet(worst).score() == range.low
    })
      and any best: Answers {
        is_an_end(design, known, best)
          and rubric.fits(best)
          and rubric.sheet(best).score() == range.high
      }
  }

  if rubric.range(known) returns some(_) {
    prove is_an_end(design, known, rubric.extreme(known, :worst))
    prove is_an_end(design, known, rubric.extreme(known, :best))
  }
}
