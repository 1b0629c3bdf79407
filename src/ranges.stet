// The scores that a call could have, when some of its answers aren't known.
//
// Improving an answer never lowers a score, so the two ends of the range come from giving every
// item its worst possible answer, and then its best.
part of rubric

// What's known of an answer. An unrecorded one may be any level, or may not have applied.
pub type Evidence = between(Level, Level) | did_not_apply | unrecorded

pub data Range { low: Int, high: Int }

// Whether all of the answers that a call could have had would get a score, or some, or none.
pub type Outlook = scored(Range) | maybe_unscored(Range) | unscored

pub fn Outlook.range(self) -> Range? {
  match self {
    :scored(range) | :maybe_unscored(range) => range
    :unscored => none
  }
}

pub spec fn Evidence.allows(self, answer: Answer) -> Bool {
  match self {
    :between(low, high) => answer is :level(level) and low <= level <= high
    :did_not_apply => answer is :not_applicable
    :unrecorded => true
  }
}

pub spec fn allows_all(known: List<List<Evidence>>, answers: Answers) -> Bool {
  known.size == answers.size and every at in 0..known.size {
    known[at].size == answers[at].size
      and every i in 0..known[at].size { known[at][i].allows(answers[at][i]) }
  }
}

pub fn Rubric.outlook(self, known: List<List<Evidence>>) -> Outlook {
  if not @applies(known, :worst) { return :unscored }
  range = Range {
    low: @sheet(@extreme(known, :worst)).score(),
    high: @sheet(@extreme(known, :best)).score(),
  }

  if @applies(known, :emptiest) { :scored(range) } else { :maybe_unscored(range) }
}

// The emptiest answers leave the least to score: "n/a" where it's possible, and otherwise the best
// level, since a critical item with no weight only counts by failing.
type End = worst | best | emptiest

// Whether the answers at that end leave anything to score. This seldom has to look far.
fn Rubric.applies(self, known: List<List<Evidence>>, end: End) -> Bool {
  any at, section in @sections {
    any i, rule in section.rules { rule.counts(rule.extreme(known[at][i], end)) }
  }
}

fn Rule.counts(self, answer: Answer) -> Bool {
  answer is :level(level) and (@weight > 0 or level < @pass_level)
}

fn Rubric.extreme(self, known: List<List<Evidence>>, end: End) -> Answers {
  require known.size == @sections.size
  require every at, section in @sections { known[at].size == section.rules.size }
  claim never panics
  claim result.size == @sections.size
  claim every at in 0..result.size { result[at] == @sections[at].extreme(known[at], end) }

  List.filled_by(@sections.size, at => @sections[at].extreme(known[at], end))
}

fn RubricSection.extreme(self, known: [Evidence], end: End) -> List<Answer> {
  require known.size == @rules.size
  claim never panics
  claim result.size == @rules.size
  claim every at in 0..result.size { result[at] == @rules[at].extreme(known[at], end) }

  List.filled_by(@rules.size, at => @rules[at].extreme(known[at], end))
}

fn Rule.extreme(self, known: Evidence, end: End) -> Answer {
  match (known, end) {
    (:between(low, _), :worst) => :level(low)
    (:between(_, high), :best | :emptiest) => :level(high)
    (:unrecorded, :worst) => :level(0)
    (:unrecorded, :best) => :level(@credits.size - 1)
    (:unrecorded, :emptiest) | (:did_not_apply, _) => :not_applicable
  }
}

pub proof fn range_holds_every_possible_score(
  rubric: Rubric,
  known: List<List<Evidence>>,
  actual: Answers,
) {
  require rubric.fits(actual) and allows_all(known, actual)
  claim if rubric.outlook(known) returns outlook and outlook.range() is some(range) {
    range.low <= rubric.sheet(actual).score() <= range.high
  }

  if rubric.outlook(known) returns outlook and outlook is not :unscored {
    improving_never_lowers_a_score(rubric, rubric.extreme(known, :worst), actual)
    improving_never_lowers_a_score(rubric, actual, rubric.extreme(known, :best))
  }
}

// What an outlook is sure of is true of any answers that the call could have had.
pub proof fn outlook_is_sure(rubric: Rubric, known: List<List<Evidence>>, actual: Answers) {
  require rubric.fits(actual) and allows_all(known, actual)
  claim if rubric.outlook(known) returns :unscored { not rubric.sheet(actual).applies() }
  claim if rubric.outlook(known) returns :scored(_) { rubric.sheet(actual).applies() }

  applies_if_an_answer_counts(rubric, actual)
}

proof fn applies_if_an_answer_counts(rubric: Rubric, answers: Answers) {
  require rubric.fits(answers)
  claim rubric.sheet(answers).applies() == any at, section in rubric.sections {
    any i, rule in section.rules { rule.counts(answers[at][i]) }
  }

  spec sheet = rubric.sheet(answers)
  prove every at, section in rubric.sections {
    sheet.sections[at].applies() == any i, rule in section.rules { rule.counts(answers[at][i]) }
  } by {
    scoring.applies_if_an_item_does(sheet.sections[at])
  }
}

// Whether each answer is at one end of what's known of it.
pub spec fn is_an_end(design: Design, known: List<List<Evidence>>, answers: Answers) -> Bool {
  answers.size == known.size == design.sections.size and every at, section in design.sections {
    answers[at].size == known[at].size == section.items.size and every i, item in section.items {
      match known[at][i] {
        :between(low, high) => answers[at][i] is :level(level) and (level == low or level == high)
        :did_not_apply => answers[at][i] is :not_applicable
        :unrecorded => if answers[at][i] is :level(level) { level < levels_for(design, item).size }
      }
    }
  }
}

// Whether some answers at the ends of what's known get this score.
pub spec fn Rubric.ends_at(self, score: Int, design: Design, known: List<List<Evidence>>) -> Bool {
  any end: Answers {
    is_an_end(design, known, end) and @fits(end) and @sheet(end).score() == score
  }
}

pub proof fn range_ends_at_scores(rubric: Rubric, design: Design, known: List<List<Evidence>>) {
  require rubric.is_for(design) and known.size == design.sections.size
  require every at, section in design.sections { known[at].size == section.items.size }
  claim if rubric.outlook(known) returns outlook and outlook.range() is some(range) {
    rubric.ends_at(range.low, design, known) and rubric.ends_at(range.high, design, known)
  }

  if rubric.outlook(known) returns outlook and outlook is not :unscored {
    prove is_an_end(design, known, rubric.extreme(known, :worst))
    prove is_an_end(design, known, rubric.extreme(known, :best))
  }
}

pub proof fn maybe_unscored_goes_either_way(
  rubric: Rubric,
  design: Design,
  known: List<List<Evidence>>,
) {
  require rubric.is_for(design) and known.size == design.sections.size
  require every at, section in design.sections { known[at].size == section.items.size }
  claim if rubric.outlook(known) returns :maybe_unscored(_) {
    (any full: Answers {
      is_an_end(design, known, full) and if rubric.fits(full) { rubric.sheet(full).applies() }
    })
      and any empty: Answers {
        is_an_end(design, known, empty)
          and if rubric.fits(empty) { not rubric.sheet(empty).applies() }
      }
  }

  if rubric.outlook(known) returns :maybe_unscored(_) {
    spec full = rubric.extreme(known, :worst)
    spec empty = rubric.extreme(known, :emptiest)
    prove is_an_end(design, known, full)
    prove is_an_end(design, known, empty)
    if rubric.fits(full) { applies_if_an_answer_counts(rubric, full) }
    if rubric.fits(empty) { applies_if_an_answer_counts(rubric, empty) }
  }
}
