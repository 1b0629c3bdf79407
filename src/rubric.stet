// A form reduced to the numbers that score it.
import ./design { BonusPoints, Cap, Design, Item, Percent, Scale, ScaleLevel, Weight }
import ./meaning { is_usable, is_usable_item, is_usable_scale, levels_for }
import ./scoring { Mark, MarkedSection, Sheet }

part ranges

// A position in an item's scale, where 0 is the worst.
pub type Level = Int where 0 <= it <= 20

pub type Answer = level(Level) | not_applicable

// One for each item, section by section.
pub type Answers = List<List<Answer>>

// The answers that a review's follow-ups add to one redesign, by item id.
pub type Heard = Map<Text, Answer>

pub data Rule {
  weight: Weight,
  bonus: BonusPoints,
  credits: List<Percent>,  // by level
  pass_level: Level,       // A lower level fails the section, so this is 0 unless it's critical.
}
  where 2 <= credits.size <= 21,
    credits.is_sorted() and credits[0] == 0 and credits[credits.size - 1] == 100,
    pass_level < credits.size

pub data RubricSection { weight: Weight where it > 0, rules: List<Rule> where it.size <= 50 }

pub data Rubric { cap: Cap?, sections: List<RubricSection> where it.size <= 30 }

// The design has to have passed its `check`.
pub fn Rubric.new(design: Design) -> Rubric {
  claim if is_usable(design) { result.is_for(design) }

  sections = design.sections.map(section => RubricSection {
    weight: section.weight,
    rules: section.items.map(item => rule_for(item, design.scale_of(item))),
  })

  Rubric { cap: design.cap, sections }
}

fn rule_for(item: Item, scale: Scale) -> Rule {
  claim if is_usable_scale(scale.levels) and is_usable_item(item, scale.levels) {
    result.is_for(item, scale.levels)
  }

  credits = scale.levels.map(level => level.credit)
  pass_level = match item.passes_at {
    some(name) => scale.find_level(name)
    none => if item.critical { credits.find(100) } else { some(0) }
  }

  Rule {
    weight: item.weight,
    bonus: item.bonus,
    credits,
    pass_level: pass_level else panic("a checked item's pass level is in its scale"),
  }
}

// Whether these are the form's own numbers, in the form's own order.
pub spec fn Rubric.is_for(self, design: Design) -> Bool {
  @cap == design.cap
    and @sections.size == design.sections.size
    and every at, section in design.sections {
      @sections[at].weight == section.weight
        and @sections[at].rules.size == section.items.size
        and every i, item in section.items {
          @sections[at].rules[i].is_for(item, levels_for(design, item))
        }
    }
}

pub spec fn Rule.is_for(self, item: Item, levels: [ScaleLevel]) -> Bool {
  @weight == item.weight
    and @bonus == item.bonus
    and @credits.size == levels.size
    and every at, level in levels {
      @credits[at] == level.credit and (at < @pass_level) == meaning.is_below_pass(item, levels, at)
    }
}

// Whether there's one answer for each item, and it's on that item's scale.
pub fn Rubric.fits(self, answers: Answers) -> Bool {
  answers.size == @sections.size and every at in 0..answers.size { @sections[at].fits(answers[at]) }
}

fn RubricSection.fits(self, answers: [Answer]) -> Bool {
  answers.size == @rules.size and every at in 0..answers.size { @rules[at].fits(answers[at]) }
}

fn Rule.fits(self, answer: Answer) -> Bool {
  match answer {
    :level(level) => level < @credits.size
    :not_applicable => true
  }
}

pub fn Rubric.score(self, answers: Answers) -> Int {
  require @fits(answers)

  scoring.capped(@sheet(answers).score(), @cap)
}

pub fn Rubric.sheet(self, answers: Answers) -> Sheet {
  require @fits(answers)
  claim result.sections.size == @sections.size
  claim every at in 0..@sections.size { result.sections[at] == @sections[at].marked(answers[at]) }

  Sheet { sections: List.filled_by(@sections.size, at => @sections[at].marked(answers[at])) }
}

fn RubricSection.marked(self, answers: [Answer]) -> MarkedSection {
  require @fits(answers)
  claim result.weight == @weight and result.marks.size == @rules.size
  claim every at in 0..@rules.size { result.marks[at] == @rules[at].mark(answers[at]) }

  marks = List.filled_by(@rules.size, at => @rules[at].mark(answers[at]))
  MarkedSection { weight: @weight, marks }
}

fn Rule.mark(self, answer: Answer) -> Mark {
  require @fits(answer)
  claim if answer is :not_applicable { result == Mark {} }

  :level(level) = answer else return Mark {}
  credit = @credits[level]
  Mark {
    earned: @weight * credit,
    lost: @weight * (100 - credit),
    bonus: @bonus * credit,
    fails_section: level < @pass_level,
  }
}

// An item that doesn't apply is no worse than the worst level, and no better than the best.
pub spec fn Rule.is_no_worse(self, before: Answer, after: Answer) -> Bool {
  match (before, after) {
    (:level(from), :level(to)) => from <= to
    (:level(from), :not_applicable) => from == 0
    (:not_applicable, :level(to)) => to == @credits.size - 1
    (:not_applicable, :not_applicable) => true
  }
}

pub proof fn improving_never_lowers_a_score(rubric: Rubric, before: Answers, after: Answers) {
  require rubric.fits(before) and rubric.fits(after)
  require every at in 0..before.size {
    every i in 0..before[at].size {
      rubric.sections[at].rules[i].is_no_worse(before[at][i], after[at][i])
    }
  }

  claim rubric.score(before) <= rubric.score(after)

  scoring.better_marks_score_no_less(rubric.sheet(before), rubric.sheet(after))
}

proof fn no_score_is_above_perfect(rubric: Rubric, design: Design, answers: Answers) {
  require rubric.is_for(design) and rubric.fits(answers)
  claim 0 <= rubric.score(answers) <= meaning.perfect_score(design)

  spec sheet = rubric.sheet(answers)
  prove every at, section in design.sections {
    sheet.sections[at].marks.sum(mark => mark.bonus) <= section.items.sum(item => 100 * item.bonus)
  }

  scoring.only_bonuses_add(sheet)
}
