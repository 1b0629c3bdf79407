// From a form and a call's answers to its scorecard, and the scoring rules in the form's own terms.
import ./design { Design, Section }
import ./meaning {
  fills_in, is_card_for, is_cost_of, is_no_worse, is_scored, is_sheet_for, is_usable,
  weight_in_play,
}
import ./rubric { Answer, Answers, Rubric }
import ./scoring { MarkedSection, Scorecard, Sheet }

part lemmas/as_written

// Returns none if nothing that's scored applies.
pub fn grade(design: Design, given: Answers) -> Scorecard? {
  claim if result is some(card) {
    card.score == scoring.capped(sheet_of(design, given).score(), design.cap)
  }

  claim if is_usable(design) and fills_in(design, given) {
    (result is not none) == is_scored(design, given)
      and if result is some(card) { is_card_for(card, design, given) }
  }

  sheet = sheet_of(design, given)
  proof if is_usable(design) and fills_in(design, given) { same_outcomes(sheet, design, given) }
  if sheet.applies() { sheet.scorecard().capped(design.cap) } else { none }
}

pub fn score_before_cap(design: Design, given: Answers) -> Int { sheet_of(design, given).score() }

fn sheet_of(design: Design, given: Answers) -> Sheet {
  claim if is_usable(design) and fills_in(design, given) { is_sheet_for(result, design, given) }

  Rubric(design).sheet(given)
}

pub proof fn better_answers_score_no_less(design: Design, before: Answers, after: Answers) {
  require is_usable(design) and fills_in(design, before) and fills_in(design, after)
  require every at, section in design.sections {
    every i, item in section.items { is_no_worse(design, item, before[at][i], after[at][i]) }
  }

  claim if grade(design, before) returns some(was) and grade(design, after) returns some(now) {
    was.score <= now.score
  }

  if Rubric(design) returns rules { rubric.improving_never_lowers_a_score(rules, before, after) }
}

// An item that doesn't apply scores as if it weren't on the form.
pub proof fn not_applicable_is_left_out(
  design: Design,
  given: Answers,
  shorter: Design,
  rest: Answers,
  at: Int,
  position: Int,
) {
  require is_usable(design) and fills_in(design, given)
  require is_usable(shorter) and fills_in(shorter, rest)
  require 0 <= at < given.size and 0 <= position < given[at].size
  require given[at][position] is :not_applicable
  require identical(shorter.scales, design.scales)
    and shorter.cap == design.cap
    and rest.size == given.size
  require every other in 0..given.size {
    shorter.sections[other].weight == design.sections[other].weight
      and if other == at {
        shorter.sections[at].items == design.sections[at].items.without(position)
          and rest[at] == given[at].without(position)
      } else {
        shorter.sections[other].items == design.sections[other].items
          and rest[other] == given[other]
      }
  }

  claim if grade(design, given) returns some(listed)
      and grade(shorter, rest) returns some(omitted) {
    listed.score == omitted.score
  }

  if sheet_of(design, given) returns listed and sheet_of(shorter, rest) returns omitted {
    scoring.empty_mark_changes_nothing(listed, omitted, at, position)
  }
}

// A call gets the scorecard that it would without the cap, unless that's over it. Then it scores
// the cap.
pub proof fn a_cap_only_changes_a_call_above_it(design: Design, uncapped: Design, given: Answers) {
  require is_usable(design) and fills_in(design, given)
  require identical(uncapped, Design { ..design, cap: none })
  claim if grade(uncapped, given) returns was and grade(design, given) returns now {
    if was is some(card) and meaning.is_over_cap(design, card.score) {
      now is some(cut) and meaning.is_at_cap(design, cut.score)
    } else {
      now == was
    }
  }

  if sheet_of(uncapped, given) returns plain and sheet_of(design, given) returns sheet {
    prove plain == sheet
  }
}

// So missing a critical item costs its whole section, and any other only costs its own misses.
pub proof fn each_section_costs_its_share(design: Design, given: Answers, at: Int) {
  require is_usable(design) and fills_in(design, given) and 0 <= at < given.size
  claim if grade(design, given) returns some(card) {
    is_cost_of(
      card.sections[at].deductions(),
      design,
      design.sections[at],
      given[at],
      weight_in_play(design, given),
    )
  }

  if grade(design, given) returns some(card) and sheet_of(design, given) returns sheet {
    same_cost(sheet, design, given, at, card.sections[at].deductions())
  }
}

// Whatever else changes in a section as it's failed, the others keep their outcomes and their
// bonuses, and none costs more, apart from a hundredth that rounding may move. They may get back
// bonuses that a cap had cut.
pub proof fn a_critical_miss_costs_no_other_section(
  design: Design,
  before: Answers,
  after: Answers,
  failed: Int,
  other: Int,
) {
  require is_usable(design) and fills_in(design, before) and fills_in(design, after)
  require 0 <= failed < before.size and 0 <= other < before.size and other != failed
  require after == before.with_item_at(failed, after[failed])
  require meaning.is_failed(design, design.sections[failed], after[failed])
  claim if grade(design, before) returns some(was) and grade(design, after) returns some(now) {
    now.sections[other].outcome == was.sections[other].outcome
      and now.sections[other].bonuses() >= was.sections[other].bonuses()
      and (now.sections[other].bonuses() == was.sections[other].bonuses()
        or meaning.is_at_cap(design, was.score))
      and now.sections[other].deductions() <= was.sections[other].deductions() + 1
  }

  if grade(design, before) returns some(was)
      and grade(design, after) returns some(now)
      and sheet_of(design, before) returns passed
      and sheet_of(design, after) returns missed {
    same_outcomes(missed, design, after)
    prove every at in 0..before.size { at == failed or missed.sections[at] == passed.sections[at] }
    scoring.failing_cuts_no_other_bonus(passed, missed, failed, other, design.cap)
    scoring.failing_spares_the_others(
      passed,
      missed,
      failed,
      other,
      was.sections[other].deductions(),
      now.sections[other].deductions(),
    )
  }
}
