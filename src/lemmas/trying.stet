// The lemmas behind trial.stet's claims.
part of trial

proof fn rescoring_holds_every_score(
  rules: Rubric,
  translation: Translation,
  original: Design,
  recorded: Answers,
  redesign: Design,
) {
  require is_usable(redesign)
    and rules.is_for(redesign)
    and translation.is_between(original, redesign)
  claim if translation.evidence(recorded) returns known and rules.range(known) returns after {
    holds_every_score(after, original, recorded, redesign)
  }

  if translation.evidence(recorded) returns known and rules.range(known) returns after {
    prove every actual: Answers {
      if could_have_given(original, recorded, redesign, actual)
          and grading.grade(redesign, actual) returns some(card) {
        after is some(range) and range.low <= card.score <= range.high
      }
    } by {
      rescoring.evidence_allows_what_could_have_been(
        translation, original, recorded, redesign, actual,
      )
      grading.grades_as_its_rubric_does(rules, redesign, actual)
      rubric.range_holds_every_possible_score(rules, known, actual)
      rubric.no_range_means_no_score(rules, known, actual)
    }
  }
}
