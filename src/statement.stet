// A scorecard as people see it, with the form's words and in points.
import json { Json }
import ./answers
import ./design { Design, Item, Section }
import ./rubric { Answer, Answers }
import ./scoring { Line, Outcome, Scorecard, SectionCard, full_score }

pub type Points = Decimal(2)

pub data Statement { score: Points, sections: List<StatementSection> }
pub Statement is Json

pub data StatementSection { title: Text, outcome: Outcome, items: List<StatementItem> }

pub data StatementItem {
  id: Text,
  text: Text,
  answer: Text,
  missed: Bool,
  failed_section: Bool,
  deduction: Points,
  bonus: Points,
}

pub spec fn StatementSection.deductions(self) -> Int { @items.sum(item => item.deduction.units) }

pub spec fn StatementSection.bonuses(self) -> Int { @items.sum(item => item.bonus.units) }

// `card` has to be the one that `given` earned on `design`.
pub fn Statement.new(design: Design, given: Answers, card: Scorecard) -> Statement {
  claim result.score.units == card.score
  claim result.score.units
    == full_score
      - result.sections.sum(section => section.deductions())
      + result.sections.sum(section => section.bonuses())

  var sections = List<StatementSection>()
  for at, section_card in card.sections {
    sections.push(section_of(design, design.sections[at], given[at], section_card))
  }

  Statement { score: Points.units(card.score), sections }
}

fn section_of(
  design: Design,
  section: Section,
  given: [Answer],
  card: SectionCard,
) -> StatementSection {
  claim result.deductions() == card.deductions() and result.bonuses() == card.bonuses()

  var items = List<StatementItem>()
  for at, line in card.lines {
    item = section.items[at]
    items.push(StatementItem {
      id: item.id,
      text: item.text,
      answer: answers.name_of(design, item, given[at]),
      missed: line.is_miss,
      failed_section: line.fails_section,
      deduction: Points.units(line.deduction),
      bonus: Points.units(line.bonus),
    })
  }

  StatementSection { title: section.title, outcome: card.outcome, items }
}
