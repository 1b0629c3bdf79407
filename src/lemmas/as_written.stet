// What's true of a sheet's numbers is true of the form and the answers that they came from.
part of grading

proof fn same_outcomes(sheet: Sheet, design: Design, given: Answers) {
  require is_sheet_for(sheet, design, given)
  claim every at, section in design.sections {
    sheet.sections[at].is_failed() == meaning.is_failed(design, section, given[at])
      and sheet.sections[at].applies() == meaning.counts(design, section, given[at])
  }
}

proof fn same_cost(sheet: Sheet, design: Design, given: Answers, at: Int, deducted: Int) {
  require is_sheet_for(sheet, design, given) and 0 <= at < given.size
  require sheet.charges(sheet.sections[at], deducted)
  claim is_cost_of(deducted, design, design.sections[at], given[at], weight_in_play(design, given))

  same_outcomes(sheet, design, given)
  same_weights(sheet.sections[at], design, design.sections[at], given[at])
  prove sheet.weight_in_play() == weight_in_play(design, given)
  if sheet.sections[at].applies() { scoring.costs_its_share(sheet, at, deducted) }
}

proof fn same_weights(marked: MarkedSection, design: Design, section: Section, given: [Answer]) {
  require meaning.are_marks_for(marked, design, section, given)
  claim marked.marks.sum(mark => mark.earned) == meaning.weight_earned(design, section, given)
  claim marked.marks.sum(mark => mark.lost) == meaning.weight_missed(design, section, given)
}

pub proof fn grades_as_its_rubric_does(rules: Rubric, design: Design, given: Answers) {
  require is_usable(design) and fills_in(design, given) and rules.is_for(design)
  claim rules.fits(given) and rules.sheet(given).applies() == is_scored(design, given)
  claim if grade(design, given) returns some(card) {
    rules.sheet(given).applies() and card.score == rules.score(given)
  }

  same_outcomes(rules.sheet(given), design, given)
  if sheet_of(design, given) returns sheet { prove sheet == rules.sheet(given) }
}

pub proof fn only_the_cap_is_left_out(design: Design, uncapped: Design, given: Answers) {
  require is_usable(design) and fills_in(design, given)
  require identical(uncapped, Design { ..design, cap: none })
  claim if grade(uncapped, given) returns some(card)
      and score_before_cap(design, given) returns score {
    score == card.score
  }

  if sheet_of(uncapped, given) returns plain and sheet_of(design, given) returns sheet {
    prove plain == sheet
  }
}
