// A scorecard as people see it, with the form's words and in points.
import json { Json }
import ./answers
import ./design { Cap, Design, Item, Section, not_applicable }
import ./grading
import ./meaning { fills_in, is_called, is_card_for, is_usable }
import ./rubric { Answer, Answers }
import ./scoring { Line, Outcome, Scorecard, SectionCard, full_score }

pub type Points = Decimal(2)

pub data Statement { score: Points, capped: Capped?, sections: List<StatementSection> }
pub Statement is Json

// Only for a score that the cap lowered. The bonuses that are shown have had `took_off` cut
// already.
pub data Capped { cap: Cap, took_off: Points }

pub data StatementSection { title: Text, outcome: Outcome, items: List<StatementItem> }

pub data StatementItem {
  id: Text,
  text: Text,
  answer: Text,
  missed: Bool,
  failed_section: Bool,
  deduction: Points,
  bonus: Points,
}

pub spec fn StatementSection.deductions(self) -> Int { @items.sum(item => item.deduction.units) }

pub spec fn StatementSection.bonuses(self) -> Int { @items.sum(item => item.bonus.units) }

// Whether each line has its own item's words and answer, and the scorecard's amounts.
pub spec fn Statement.shows(self, design: Design, given: Answers, card: Scorecard) -> Bool {
  @score.units == card.score
    and @sections.size == card.sections.size <= min(design.sections.size, given.size)
    and every at, shown in @sections {
      shown.shows(design, design.sections[at], given[at], card.sections[at])
    }
}

pub spec fn StatementSection.shows(
  self,
  design: Design,
  section: Section,
  given: [Answer],
  card: SectionCard,
) -> Bool {
  @title == section.title
    and @outcome == card.outcome
    and @items.size == card.lines.size <= min(section.items.size, given.size)
    and every at, shown in @items {
      shown.shows(design, section.items[at], given[at], card.lines[at])
    }
}

pub spec fn StatementItem.shows(
  self,
  design: Design,
  item: Item,
  answer: Answer,
  line: Line,
) -> Bool {
  @id == item.id
    and @text == item.text
    and is_called(design, item, answer, @answer)
    and @missed == line.is_miss
    and @failed_section == line.fails_section
    and @deduction.units == line.deduction
    and @bonus.units == line.bonus
}

// What an agent can check with nothing but the statement.
pub spec fn Statement.is_fair(self) -> Bool {
  every section in @sections {
    (section.outcome is :failed) == (any item in section.items { item.failed_section })
      and every item in section.items {
        (item.missed or (item.deduction.units == 0 and not item.failed_section))
          and if item.answer == not_applicable { not item.missed and item.bonus.units == 0 }
      }
  }
}

// `card` has to be the one that `given` earned on `design`.
pub fn Statement.new(design: Design, given: Answers, card: Scorecard) -> Statement {
  claim result.shows(design, given, card)
  claim result.capped == capped_in(design, given, card)
  claim if is_usable(design) and fills_in(design, given) and is_card_for(card, design, given) {
    result.is_fair()
  }

  claim result.score.units
    == full_score
      - result.sections.sum(section => section.deductions())
      + result.sections.sum(section => section.bonuses())

  var sections = List<StatementSection>()
  for at, section_card in card.sections {
    sections.push(section_of(design, design.sections[at], given[at], section_card))
  }

  Statement { score: Points.units(card.score), capped: capped_in(design, given, card), sections }
}

fn capped_in(design: Design, given: Answers, card: Scorecard) -> Capped? {
  cap = try design.cap
  if card.score < 100 * cap { return none }
  took_off = grading.score_before_cap(design, given) - card.score
  if took_off > 0 { Capped { cap, took_off: Points.units(took_off) } } else { none }
}

// An agent is either shown the scorecard that they'd have got without a cap, or told of the cap and
// exactly what it cost them.
pub proof fn a_cap_is_never_silent(design: Design, uncapped: Design, given: Answers) {
  require is_usable(design) and fills_in(design, given)
  require identical(uncapped, Design { ..design, cap: none })
  claim if grading.grade(uncapped, given) returns some(in_full)
      and grading.grade(design, given) returns some(card)
      and Statement(design, given, card) returns shown {
    match shown.capped {
      some(capped) =>
        design.cap == capped.cap and 0 < capped.took_off.units == in_full.score - card.score
      none => card == in_full
    }
  }

  grading.a_cap_only_changes_a_call_above_it(design, uncapped, given)
  grading.only_the_cap_is_left_out(design, uncapped, given)
  if grading.grade(uncapped, given) returns some(in_full)
      and grading.grade(design, given) returns some(card)
      and capped_in(design, given, card) returns found {
    prove card.score == scoring.capped(in_full.score, design.cap)
    prove (found is not none) == meaning.is_over_cap(design, in_full.score)
    prove if found is some(capped) {
      design.cap == capped.cap and capped.took_off.units == in_full.score - card.score
    }
  }
}

fn section_of(
  design: Design,
  section: Section,
  given: [Answer],
  card: SectionCard,
) -> StatementSection {
  claim result.shows(design, section, given, card)
  claim result.deductions() == card.deductions() and result.bonuses() == card.bonuses()

  var items = List<StatementItem>()
  for at, line in card.lines {
    item = section.items[at]
    items.push(StatementItem {
      id: item.id,
      text: item.text,
      answer: answers.name_of(design, item, given[at]),
      missed: line.is_miss,
      failed_section: line.fails_section,
      deduction: Points.units(line.deduction),
      bonus: Points.units(line.bonus),
    })
  }

  StatementSection { title: section.title, outcome: card.outcome, items }
}
