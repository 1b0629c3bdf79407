// From a form and a call's answers to its scorecard, and the scoring rules in the form's own terms.
import ./design { Design, Section }
import ./meaning { fills_in, is_card_for, is_no_worse, is_scored, is_sheet_for, is_usable }
import ./rubric { Answer, Answers, Rubric }
import ./scoring { MarkedSection, Scorecard, Sheet }

// Returns none if nothing that's scored applies.
pub fn grade(design: Design, given: Answers) -> Scorecard? {
  claim if result is some(card) { card.score == sheet_of(design, given).score() }
  claim if is_usable(design) and fills_in(design, given) {
    (result is not none) == is_scored(design, given)
      and if result is some(card) { is_card_for(card, design, given) }
  }

  sheet = sheet_of(design, given)
  proof if is_usable(design) and fills_in(design, given) { same_outcomes(sheet, design, given) }
  if sheet.applies() { sheet.scorecard() } else { none }
}

fn sheet_of(design: Design, given: Answers) -> Sheet {
  claim if is_usable(design) and fills_in(design, given) { is_sheet_for(result, design, given) }

  rules = Rubric(design)
  proof if is_usable(design) and fills_in(design, given) {
    rubric.marks_follow_the_form(rules, design, given)
  }

  rules.sheet(given)
}

pub proof fn better_answers_score_no_less(design: Design, before: Answers, after: Answers) {
  require is_usable(design) and fills_in(design, before) and fills_in(design, after)
  require every at, section in design.sections {
    every i, item in section.items { is_no_worse(design, item, before[at][i], after[at][i]) }
  }

  claim if grade(design, before) returns some(was) and grade(design, after) returns some(now) {
    was.score <= now.score
  }

  if Rubric(design) returns rules { rubric.improving_never_lowers_a_score(rules, before, after) }
}

// An item that doesn't apply scores as if it weren't on the form.
pub proof fn not_applicable_is_left_out(
  design: Design,
  given: Answers,
  shorter: Design,
  rest: Answers,
  at: Int,
  position: Int,
) {
  require is_usable(design) and fills_in(design, given)
  require is_usable(shorter) and fills_in(shorter, rest)
  require 0 <= at < given.size and 0 <= position < given[at].size
  require given[at][position] is :not_applicable
  require identical(shorter.scales, design.scales) and rest.size == given.size
  require every other in 0..given.size {
    shorter.sections[other].weight == design.sections[other].weight
      and if other == at {
        shorter.sections[at].items == design.sections[at].items.without(position)
          and rest[at] == given[at].without(position)
      } else {
        shorter.sections[other].items == design.sections[other].items
          and rest[other] == given[other]
      }
  }

  claim if grade(design, given) returns some(listed)
      and grade(shorter, rest) returns some(omitted) {
    listed.score == omitted.score
  }

  if sheet_of(design, given) returns listed and sheet_of(shorter, rest) returns omitted {
    scoring.empty_mark_changes_nothing(listed, omitted, at, position)
  }
}

proof fn same_outcomes(sheet: Sheet, design: Design, given: Answers) {
  require is_sheet_for(sheet, design, given)
  claim every at, section in design.sections {
    sheet.sections[at].is_failed() == meaning.is_failed(design, section, given[at])
      and sheet.sections[at].applies() == meaning.counts(design, section, given[at])
  } by {
    same_outcome(sheet.sections[at], design, section, given[at])
  }
}

proof fn same_outcome(marked: MarkedSection, design: Design, section: Section, given: [Answer]) {
  require meaning.are_marks_for(marked, design, section, given)
  claim marked.is_failed() == meaning.is_failed(design, section, given)
  claim marked.applies() == meaning.counts(design, section, given)
}
