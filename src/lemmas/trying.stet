// The lemmas behind trial.stet's claims.
part of trial

proof fn rescoring_holds_every_score(
  rules: Rubric,
  translation: Translation,
  origin: Origin,
  recorded: Answers,
  heard: Heard,
  redesign: Design,
) {
  require is_usable(redesign)
    and rules.is_for(redesign)
    and translation.is_between(origin, redesign)
  claim if translation.evidence_with(recorded, heard, redesign) returns known
      and rules.outlook(known) returns after {
    holds_every_score(after, origin, recorded, heard, redesign)
  }

  if translation.evidence_with(recorded, heard, redesign) returns known
      and rules.outlook(known) returns after {
    prove every actual: Answers {
      if could_have_given(origin, recorded, heard, redesign, actual) {
        (if after is :scored(_) { meaning.is_scored(redesign, actual) })
          and if grading.grade(redesign, actual) returns some(card) {
            after.range() is some(range) and range.low <= card.score <= range.high
          }
      }
    } by {
      rescoring.evidence_allows_what_could_have_been(
        translation, origin, recorded, heard, redesign, actual,
      )
      grading.grades_as_its_rubric_does(rules, redesign, actual)
      rubric.range_holds_every_possible_score(rules, known, actual)
      rubric.outlook_is_sure(rules, known, actual)
    }
  }
}

proof fn rescoring_is_tight(
  rules: Rubric,
  translation: Translation,
  origin: Origin,
  recorded: Answers,
  heard: Heard,
  redesign: Design,
) {
  require is_usable(redesign)
    and rules.is_for(redesign)
    and translation.is_between(origin, redesign)
  require is_usable(origin.design) and fills_in(origin.design, recorded)
  claim if translation.evidence_with(recorded, heard, redesign) returns known
      and rules.outlook(known) returns after {
    is_tight(after, origin, recorded, heard, redesign)
  }

  if translation.evidence_with(recorded, heard, redesign) returns known
      and rules.outlook(known) returns after {
    rescoring.evidence_is_about_the_redesign(translation, origin, recorded, heard, redesign)
    rubric.range_ends_at_scores(rules, redesign, known)
    rubric.range_is_within_limits(rules, redesign, known)
    rubric.maybe_unscored_goes_either_way(rules, redesign, known)
    prove every end: Answers {
      (if rubric.is_an_end(redesign, known, end) {
        could_have_given(origin, recorded, heard, redesign, end)
      })
        and if rubric.is_a_wide_end(redesign, known, end) {
          could_roughly_have_given(origin, recorded, heard, redesign, end)
        }
    } by {
      rescoring.ends_could_have_been(translation, origin, recorded, heard, redesign, end)
    }

    prove every given: Answers {
      if fills_in(redesign, given) {
        rules.fits(given)
          and rules.sheet(given).applies() == meaning.is_scored(redesign, given)
          and if grading.grade(redesign, given) returns some(card) {
            card.score == rules.score(given)
          }
      }
    } by {
      grading.grades_as_its_rubric_does(rules, redesign, given)
    }

    prove every given: Answers {
      if could_have_given(origin, recorded, heard, redesign, given) {
        match after.range() {
          some(range) => range.low <= range.high
          none => not meaning.is_scored(redesign, given)
        }
      }
    } by {
      rescoring.evidence_allows_what_could_have_been(
        translation, origin, recorded, heard, redesign, given,
      )
      rubric.range_holds_every_possible_score(rules, known, given)
      rubric.outlook_is_sure(rules, known, given)
    }
  }
}

proof fn copying_changes_nothing(
  rules: Rubric,
  translation: Translation,
  origin: Origin,
  recorded: Answers,
  heard: Heard,
) {
  spec design = origin.design

  require is_usable(design) and fills_in(design, recorded)
  require rules.is_for(design) and translation.is_between(origin, design)
  require not meaning.has_outdated_answer(origin, recorded, design)

  claim if translation.evidence_with(recorded, heard, design) returns known {
    is_all_settled(known)
  }

  claim if translation.evidence_with(recorded, heard, design) returns known
      and rules.outlook(known) returns after
      and grading.grade(design, recorded) returns some(card) {
    after is :scored(range) and range.low == card.score == range.high
  }

  rescoring.a_copy_knows_every_answer(translation, origin, recorded, heard)
  grading.grades_as_its_rubric_does(rules, design, recorded)
  if translation.evidence_with(recorded, heard, design) returns known {
    rubric.known_answers_give_one_score(rules, known, recorded)
  }
}

proof fn settled_answers_are_exact(
  rules: Rubric,
  translation: Translation,
  origin: Origin,
  recorded: Answers,
  heard: Heard,
  redesign: Design,
) {
  require is_usable(redesign)
    and rules.is_for(redesign)
    and translation.is_between(origin, redesign)
  claim if translation.evidence_with(recorded, heard, redesign) returns known
      and rules.outlook(known) returns after {
    rubric.is_about(redesign, known)
      and if is_all_settled(known) { is_exact(after, origin, recorded, heard, redesign) }
  }

  rescoring.evidence_is_about_the_redesign(translation, origin, recorded, heard, redesign)
  if translation.evidence_with(recorded, heard, redesign) returns known
      and rules.outlook(known) returns after
      and is_all_settled(known) {
    prove every actual: Answers {
      if could_have_given(origin, recorded, heard, redesign, actual)
          and grading.grade(redesign, actual) returns graded {
        match graded {
          some(card) => after is :scored(range) and range.low == card.score == range.high
          none => after is :unscored
        }
      }
    } by {
      rescoring.evidence_allows_what_could_have_been(
        translation, origin, recorded, heard, redesign, actual,
      )
      grading.grades_as_its_rubric_does(rules, redesign, actual)
      rubric.known_answers_give_one_score(rules, known, actual)
    }
  }
}

proof fn rescoring_narrows(
  rules: Rubric,
  translation: Translation,
  recorded: Answers,
  less: Heard,
  more: Heard,
  redesign: Design,
) {
  require every id, answer in less { more.get(id) == answer }
  claim if translation.evidence_with(recorded, more, redesign) returns narrow
      and translation.evidence_with(recorded, less, redesign) returns wide
      and rules.outlook(narrow) returns inner
      and rules.outlook(wide) returns outer {
    inner.is_within(outer)
  }

  rescoring.hearing_more_narrows_the_evidence(translation, recorded, less, more, redesign)
  if translation.evidence_with(recorded, more, redesign) returns narrow
      and translation.evidence_with(recorded, less, redesign) returns wide {
    rubric.knowing_more_narrows_a_range(rules, narrow, wide)
  }
}
