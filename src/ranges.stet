// The scores that a call could have, when some of its answers aren't known.
//
// Improving an answer never lowers a score, so the two ends of the range come from giving every
// item its worst possible answer, and then its best.
part of rubric

// What's known of an answer: the lowest and highest levels that it could be, and whether it
// applied.
pub type Evidence = between(Level, Level) | between_or_not_applicable(Level, Level) | did_not_apply

// What's known once a follow-up has given the answer.
pub fn Evidence.narrowed_to(self, answer: Answer) -> Evidence {
  claim @allows(answer) and result.is_just(answer)

  match (self, answer) {
    (:between(low, high) | :between_or_not_applicable(low, high), :level(level))
      if low <= level <= high => :between(level, level)
    (:between_or_not_applicable(_, _) | :did_not_apply, :not_applicable) => :did_not_apply
    else => panic("a follow-up only has answers that its call could have had")
  }
}

pub data Range { low: Int, high: Int }

// Whether all of the answers that a call could have had would get a score, or some, or none.
pub type Outlook = scored(Range) | maybe_unscored(Range) | unscored

pub fn Outlook.range(self) -> Range? {
  match self {
    :scored(range) | :maybe_unscored(range) => range
    :unscored => none
  }
}

pub spec fn Evidence.allows(self, answer: Answer) -> Bool {
  match self {
    :between(low, high) => answer is :level(level) and low <= level <= high
    :between_or_not_applicable(low, high) => if answer is :level(level) { low <= level <= high }
    :did_not_apply => answer is :not_applicable
  }
}

pub spec fn allows_all(known: List<List<Evidence>>, answers: Answers) -> Bool {
  known.size == answers.size and every at in 0..known.size {
    known[at].size == answers[at].size
      and every i in 0..known[at].size { known[at][i].allows(answers[at][i]) }
  }
}

pub fn Rubric.outlook(self, known: List<List<Evidence>>) -> Outlook {
  if not @applies(known, :fullest) { return :unscored }
  range = Range { low: @score(@extreme(known, :worst)), high: @score(@extreme(known, :best)) }

  if @applies(known, :emptiest) { :scored(range) } else { :maybe_unscored(range) }
}

// The fullest answers leave the most to score, and the emptiest the least. Their levels differ too,
// since a critical item with no weight only counts by failing.
type End = worst | best | fullest | emptiest

// Whether the answers at that end leave anything to score. This seldom has to look far.
fn Rubric.applies(self, known: List<List<Evidence>>, end: End) -> Bool {
  any at, section in @sections {
    any i, rule in section.rules { rule.counts(rule.extreme(known[at][i], end)) }
  }
}

fn Rule.counts(self, answer: Answer) -> Bool {
  answer is :level(level) and (@weight > 0 or level < @pass_level)
}

fn Rubric.extreme(self, known: List<List<Evidence>>, end: End) -> Answers {
  require known.size == @sections.size
  require every at, section in @sections { known[at].size == section.rules.size }
  claim never panics
  claim result.size == @sections.size
  claim every at in 0..result.size { result[at] == @sections[at].extreme(known[at], end) }

  List.filled_by(@sections.size, at => @sections[at].extreme(known[at], end))
}

fn RubricSection.extreme(self, known: [Evidence], end: End) -> List<Answer> {
  require known.size == @rules.size
  claim never panics
  claim result.size == @rules.size
  claim every at in 0..result.size { result[at] == @rules[at].extreme(known[at], end) }

  List.filled_by(@rules.size, at => @rules[at].extreme(known[at], end))
}

fn Rule.extreme(self, known: Evidence, end: End) -> Answer {
  top = @credits.size - 1
  match known {
    :between(low, high) => match end {
      :worst | :fullest => :level(low)
      :best | :emptiest => :level(high)
    }

    // "n/a" is worse than the top level and better than the bottom one. How it compares with a
    // middle level depends on the other answers, so the range then takes in the whole scale.
    :between_or_not_applicable(low, high) => match end {
      :worst => if low == top { :not_applicable } else { :level(0) }
      :best => if high == 0 { :not_applicable } else { :level(top) }
      :fullest => :level(low)
      :emptiest => :not_applicable
    }

    :did_not_apply => :not_applicable
  }
}

pub proof fn range_holds_every_possible_score(
  rubric: Rubric,
  known: List<List<Evidence>>,
  actual: Answers,
) {
  require rubric.fits(actual) and allows_all(known, actual)
  claim if rubric.outlook(known) returns outlook and outlook.range() is some(range) {
    range.low <= rubric.score(actual) <= range.high
  }

  if rubric.outlook(known) returns outlook and outlook is not :unscored {
    improving_never_lowers_a_score(rubric, rubric.extreme(known, :worst), actual)
    improving_never_lowers_a_score(rubric, actual, rubric.extreme(known, :best))
  }
}

// What an outlook is sure of is true of any answers that the call could have had.
pub proof fn outlook_is_sure(rubric: Rubric, known: List<List<Evidence>>, actual: Answers) {
  require rubric.fits(actual) and allows_all(known, actual)
  claim if rubric.outlook(known) returns :unscored { not rubric.sheet(actual).applies() }
  claim if rubric.outlook(known) returns :scored(_) { rubric.sheet(actual).applies() }

  applies_if_an_answer_counts(rubric, actual)
}

// Whether the evidence allows these answers and no others.
pub spec fn pins_down(known: List<List<Evidence>>, answers: Answers) -> Bool {
  known.size == answers.size and every at in 0..known.size {
    known[at].size == answers[at].size
      and every i in 0..known[at].size { known[at][i].is_just(answers[at][i]) }
  }
}

pub spec fn Evidence.is_just(self, answer: Answer) -> Bool {
  match answer {
    :level(level) => self is :between(low, high) and low == level == high
    :not_applicable => self is :did_not_apply
  }
}

pub proof fn known_answers_give_one_score(
  rubric: Rubric,
  known: List<List<Evidence>>,
  answers: Answers,
) {
  require rubric.fits(answers) and pins_down(known, answers)
  claim if rubric.sheet(answers).applies() and rubric.outlook(known) returns outlook {
    outlook is :scored(range) and range.low == rubric.score(answers) == range.high
  }

  claim if not rubric.sheet(answers).applies() and rubric.outlook(known) returns outlook {
    outlook is :unscored
  }

  applies_if_an_answer_counts(rubric, answers)
  prove rubric.extreme(known, :worst) == answers
  prove rubric.extreme(known, :best) == answers
}

proof fn applies_if_an_answer_counts(rubric: Rubric, answers: Answers) {
  require rubric.fits(answers)
  claim rubric.sheet(answers).applies() == any at, section in rubric.sections {
    any i, rule in section.rules { rule.counts(answers[at][i]) }
  }
}

// Whether there's evidence for each item, and its levels are in order on that item's scale.
pub spec fn is_about(design: Design, known: List<List<Evidence>>) -> Bool {
  known.size == design.sections.size and every at, section in design.sections {
    known[at].size == section.items.size and every i, item in section.items {
      match known[at][i] {
        :between(low, high) | :between_or_not_applicable(low, high) =>
          low <= high < levels_for(design, item).size
        :did_not_apply => true
      }
    }
  }
}

pub spec fn Evidence.ends_at(self, answer: Answer) -> Bool {
  match self {
    :between(low, high) => answer is :level(level) and (level == low or level == high)
    :between_or_not_applicable(low, high) => if answer is :level(level) {
      level == low or level == high
    }
    :did_not_apply => answer is :not_applicable
  }
}

pub spec fn Evidence.is_widened(self, levels: [ScaleLevel]) -> Bool {
  self is :between_or_not_applicable(low, high)
    and (0 < low < levels.size - 1 or 0 < high < levels.size - 1)
}

// Whether each answer is at one end of what's known of it.
pub spec fn is_an_end(design: Design, known: List<List<Evidence>>, answers: Answers) -> Bool {
  answers.size == known.size == design.sections.size and every at, section in design.sections {
    answers[at].size == known[at].size == section.items.size
      and every i in 0..section.items.size { known[at][i].ends_at(answers[at][i]) }
  }
}

// The same, but an item whose range takes in its whole scale may be at any level.
pub spec fn is_a_wide_end(design: Design, known: List<List<Evidence>>, answers: Answers) -> Bool {
  answers.size == known.size == design.sections.size and every at, section in design.sections {
    answers[at].size == known[at].size == section.items.size and every i, item in section.items {
      levels = levels_for(design, item)
      known[at][i].ends_at(answers[at][i])
        or (known[at][i].is_widened(levels)
          and answers[at][i] is :level(level)
          and level < levels.size)
    }
  }
}

// Whether some answers at the ends of what's known get this score.
pub spec fn Rubric.ends_at(self, score: Int, design: Design, known: List<List<Evidence>>) -> Bool {
  any end: Answers {
    is_a_wide_end(design, known, end)
      and @fits(end)
      and @sheet(end).applies()
      and @score(end) == score
  }
}

pub proof fn range_ends_at_scores(rubric: Rubric, design: Design, known: List<List<Evidence>>) {
  require rubric.is_for(design) and is_about(design, known)
  claim if rubric.outlook(known) returns :scored(range) {
    rubric.ends_at(range.low, design, known) and rubric.ends_at(range.high, design, known)
  }

  if rubric.outlook(known) returns :scored(_) {
    spec worst = rubric.extreme(known, :worst)
    spec best = rubric.extreme(known, :best)
    prove is_a_wide_end(design, known, worst)
    prove is_a_wide_end(design, known, best)
    applies_if_an_answer_counts(rubric, worst)
    applies_if_an_answer_counts(rubric, best)
  }
}

pub proof fn range_is_within_limits(rubric: Rubric, design: Design, known: List<List<Evidence>>) {
  require rubric.is_for(design)
  claim if rubric.outlook(known) returns :maybe_unscored(range) {
    0 <= range.low and range.high <= meaning.perfect_score(design)
  }

  if rubric.outlook(known) returns :maybe_unscored(_) {
    // Each end of the range is the score of one of these.
    no_score_is_above_perfect(rubric, design, rubric.extreme(known, :worst))
    no_score_is_above_perfect(rubric, design, rubric.extreme(known, :best))
  }
}

// A cap brings an end of a range down to it, and leaves any other end, and the outlook, as it was.
pub proof fn a_cap_only_changes_an_end_above_it(
  rubric: Rubric,
  uncapped: Rubric,
  cap: Cap,
  known: List<List<Evidence>>,
) {
  require rubric.cap == cap and uncapped == Rubric { ..rubric, cap: none }
  claim if uncapped.outlook(known) returns was and rubric.outlook(known) returns now {
    (now is :scored(_)) == (was is :scored(_)) and match was.range() {
      some(range) => now.range() is some(cut)
        and cut.low == min(range.low, 100 * cap)
        and cut.high == min(range.high, 100 * cap)
      none => now is :unscored
    }
  }
}

pub proof fn maybe_unscored_goes_either_way(
  rubric: Rubric,
  design: Design,
  known: List<List<Evidence>>,
) {
  require rubric.is_for(design) and is_about(design, known)
  claim if rubric.outlook(known) returns :maybe_unscored(_) {
    (any full: Answers {
      is_an_end(design, known, full) and if rubric.fits(full) { rubric.sheet(full).applies() }
    })
      and any empty: Answers {
        is_an_end(design, known, empty)
          and if rubric.fits(empty) { not rubric.sheet(empty).applies() }
      }
  }

  if rubric.outlook(known) returns :maybe_unscored(_) {
    spec full = rubric.extreme(known, :fullest)
    spec empty = rubric.extreme(known, :emptiest)
    prove is_an_end(design, known, full)
    prove is_an_end(design, known, empty)
    if rubric.fits(full) { applies_if_an_answer_counts(rubric, full) }
    if rubric.fits(empty) { applies_if_an_answer_counts(rubric, empty) }
  }
}

// Whether the evidence for each item is as it was, or is now one answer that it allowed.
pub spec fn narrows(narrow: List<List<Evidence>>, wide: List<List<Evidence>>) -> Bool {
  narrow.size == wide.size and every at in 0..wide.size {
    narrow[at].size == wide[at].size and every i in 0..wide[at].size {
      narrow[at][i] == wide[at][i] or match narrow[at][i] {
        :between(low, high) => low == high and wide[at][i].allows(:level(low))
        :between_or_not_applicable(_, _) => false
        :did_not_apply => wide[at][i].allows(:not_applicable)
      }
    }
  }
}

// Whether any range that this has is inside the other's.
pub spec fn Outlook.is_within(self, other: Outlook) -> Bool {
  range = @range() else return true
  other.range() is some(wider) and wider.low <= range.low and range.high <= wider.high
}

pub proof fn knowing_more_narrows_a_range(
  rubric: Rubric,
  narrow: List<List<Evidence>>,
  wide: List<List<Evidence>>,
) {
  require narrows(narrow, wide)
  claim if rubric.outlook(narrow) returns inner and rubric.outlook(wide) returns outer {
    inner.is_within(outer)
  }

  if rubric.outlook(narrow) returns inner
      and rubric.outlook(wide) returns outer
      and inner is not :unscored {
    prove outer is not :unscored
    improving_never_lowers_a_score(
      rubric,
      rubric.extreme(wide, :worst),
      rubric.extreme(narrow, :worst),
    )
    improving_never_lowers_a_score(
      rubric,
      rubric.extreme(narrow, :best),
      rubric.extreme(wide, :best),
    )
  }
}
