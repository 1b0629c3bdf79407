// The lemmas behind trial.stet's claims.
part of trial

proof fn rescoring_holds_every_score(
  rules: Rubric,
  translation: Translation,
  original: Design,
  recorded: Answers,
  redesign: Design,
) {
  require is_usable(redesign)
    and rules.is_for(redesign)
    and translation.is_between(original, redesign)
  claim if translation.evidence(recorded) returns known and rules.range(known) returns after {
    holds_every_score(after, original, recorded, redesign)
  }

  if translation.evidence(recorded) returns known and rules.range(known) returns after {
    prove every actual: Answers {
      if could_have_given(original, recorded, redesign, actual)
          and grading.grade(redesign, actual) returns some(card) {
        after is some(range) and range.low <= card.score <= range.high
      }
    } by {
      rescoring.evidence_allows_what_could_have_been(
        translation, original, recorded, redesign, actual,
      )
      grading.grades_as_its_rubric_does(rules, redesign, actual)
      rubric.range_holds_every_possible_score(rules, known, actual)
      rubric.no_range_means_no_score(rules, known, actual)
    }
  }
}

proof fn rescoring_is_tight(
  rules: Rubric,
  translation: Translation,
  original: Design,
  recorded: Answers,
  redesign: Design,
) {
  require is_usable(redesign)
    and rules.is_for(redesign)
    and translation.is_between(original, redesign)
  require is_usable(original) and fills_in(original, recorded)
  claim if translation.evidence(recorded) returns known and rules.range(known) returns some(range) {
    is_tight(range, original, recorded, redesign)
  }

  if translation.evidence(recorded) returns known and rules.range(known) returns some(_) {
    rubric.range_ends_at_scores(rules, redesign, known)
    prove every end: Answers {
      if rubric.is_an_end(redesign, known, end) {
        could_have_given(original, recorded, redesign, end)
          and rules.fits(end)
          and rules.sheet(end).applies() == meaning.is_scored(redesign, end)
          and if grading.grade(redesign, end) returns some(card) {
            card.score == rules.sheet(end).score()
          }
      }
    } by {
      rescoring.ends_could_have_been(translation, original, recorded, redesign, end)
      grading.grades_as_its_rubric_does(rules, redesign, end)
    }
  }
}
