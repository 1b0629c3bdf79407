// A form reduced to the numbers that score it.
import ./design { BonusPoints, Design, Item, Percent, Scale, Weight }
import ./scoring { Mark, MarkedSection, Sheet }

// A position in an item's scale, where 0 is the worst.
pub type Level = Int where 0 <= it <= 20

pub type Answer = level(Level) | not_applicable

// One for each item, section by section.
pub type Answers = List<List<Answer>>

pub data Rule {
  weight: Weight,
  bonus: BonusPoints,
  credits: List<Percent>,  // by level
  pass_level: Level,       // A lower level fails the section, so this is 0 unless it's critical.
}
  where 2 <= credits.size <= 21,
    credits.is_sorted() and credits[0] == 0 and credits[credits.size - 1] == 100,
    pass_level < credits.size

pub data RubricSection { weight: Weight where it > 0, rules: List<Rule> where it.size <= 50 }

pub data Rubric { sections: List<RubricSection> where it.size <= 30 }

// The design has to have passed its `check`.
pub fn Rubric.new(design: Design) -> Rubric {
  sections = design.sections.map(section => RubricSection {
    weight: section.weight,
    rules: section.items.map(item => rule_for(item, design.scale_of(item))),
  })

  Rubric { sections }
}

fn rule_for(item: Item, scale: Scale) -> Rule {
  credits = scale.levels.map(level => level.credit)
  pass_level = match item.passes_at {
    some(name) => scale.find_level(name)
    none => if item.critical { credits.find(100) } else { some(0) }
  }

  Rule {
    weight: item.weight,
    bonus: item.bonus,
    credits,
    pass_level: pass_level else panic("a checked item's pass level is in its scale"),
  }
}

pub fn Rubric.sheet(self, answers: Answers) -> Sheet {
  Sheet { sections: List.filled_by(@sections.size, at => @sections[at].marked(answers[at])) }
}

fn RubricSection.marked(self, answers: [Answer]) -> MarkedSection {
  marks = List.filled_by(@rules.size, at => @rules[at].mark(answers[at]))
  MarkedSection { weight: @weight, marks }
}

fn Rule.mark(self, answer: Answer) -> Mark {
  :level(level) = answer else return Mark {}
  credit = @credits[level]
  Mark {
    earned: @weight * credit,
    lost: @weight * (100 - credit),
    bonus: @bonus * credit,
    fails_section: level < @pass_level,
  }
}
