import ./model { Call }
import ./samples { support_design }

// Reads one level for each item, section by section, as in "11 2-0". A dash doesn't apply.
fn answers_in(levels: Str) -> Answers {
  levels.words().map(word => word.bytes.map(byte => {
    if byte == '-' { Answer.not_applicable } else { Answer.level(Int(byte - '0')) }
  }))
}

// The items are greeting and identity, and then solution, hold and extra.
fn sample_score(levels: Str) -> Int { Rubric(support_design()).sheet(answers_in(levels)).score() }

test "a miss costs its share of its section" {
  expect sample_score("11 210") == 100_00
  expect sample_score("01 210") == 86_67
  expect sample_score("11 110") == 77_50
  expect sample_score("11 200") == 85_00
}

test "an item that doesn't apply passes its weight to the others in its section" {
  expect sample_score("11 2-0") == 100_00
  expect sample_score("11 1-0") == 70_00
  expect sample_score("01 2-0") == 86_67
}

test "a section that doesn't apply passes its weight to the other sections" {
  expect sample_score("01 --0") == 66_67
  expect not Rubric(support_design()).sheet(answers_in("-- --1")).applies()
}

test "a missed critical item costs its whole section, and no other" {
  expect sample_score("10 210") == 60_00
  expect sample_score("00 211") == 65_00
}

test "a bonus goes on top, unless its section fails" {
  expect sample_score("11 211") == 105_00
  expect sample_score("11 21-") == 100_00

  var design = support_design()
  design.sections[1].items[0].critical = true
  expect Rubric(design).sheet(answers_in("11 111")).score() == 40_00
  design.sections[1].items[0].passes_at = "fair"
  expect Rubric(design).sheet(answers_in("11 111")).score() == 82_50
}

test "a tie rounds up, even if it's made of thirds" {
  var design = support_design()
  design.sections[0].weight = 3
  design.sections[1].weight = 29
  expect Rubric(design).sheet(answers_in("01 210")).score() == 96_88  // 96.875
}

fn score_of(call: Call) -> Int { Rubric(call.design()).sheet(call.answers()).score() }

test "a score is the model's, to the nearest hundredth" (call: Call) {
  expect (F64(score_of(call)) - 100.0 * call.exact_score()).abs() <= 0.500_002
}

test "each better answer scores no less, and n/a is between the worst and the best" (call: Call) {
  for at, section in call.sections {
    for position in 0..section.items.size {
      var changed = copy call, scores = List<Int>()
      changed.sections[at].items[position].applies = true
      for level in 0..4 {
        changed.sections[at].items[position].level = level
        scores.push(score_of(changed))
      }

      changed.sections[at].items[position].applies = false
      expect scores.is_sorted() and scores[0] <= score_of(changed) <= scores[3]
    }
  }
}

fn sample_deductions(levels: Str) -> List<Int> {
  card = Rubric(support_design()).sheet(answers_in(levels)).scorecard()
  card.sections.flat_map(section => section.lines.map(line => Int(line.deduction)))
}

test "each miss has its own cost, and a critical one also has the rest of its section" {
  expect sample_deductions("01 101") == [13_33, 0, 22_50, 15_00, 0]
  expect sample_deductions("11 1-0") == [0, 0, 30_00, 0, 0]
  expect sample_deductions("10 210") == [0, 40_00, 0, 0, 0]
  expect sample_deductions("00 210") == [13_33, 26_67, 0, 0, 0]
}

test "thirds are rounded so that they add up" {
  var design = support_design()
  design.sections.truncate(1)
  design.sections[0].items = List.filled(3, design.sections[0].items[0])
  card = Rubric(design).sheet(answers_in("000")).scorecard()
  expect card.score == 0
  expect card.sections[0].lines.map(line => line.deduction) == [33_33, 33_34, 33_33]
}

test "each deduction is within a hundredth of the model's, and they add up" (call: Call) {
  card = Rubric(call.design()).sheet(call.answers()).scorecard()
  var total = 100_00
  for at, section in call.sections {
    for position, item in section.items {
      line = card.sections[at].lines[position]
      expect (F64(line.deduction) - 100.0 * call.exact_cost(section, item)).abs() <= 1.000_01
      if not item.applies { expect line.deduction == 0 and not line.is_miss }
      total += line.bonus - line.deduction
    }
  }

  expect total == card.score and card.score == score_of(call)
}

test "an unrecorded answer gives a range, and a critical one puts its section at stake" {
  rubric = Rubric(support_design())
  yes = Evidence.between(1, 1)
  unrecorded = Evidence.between_or_not_applicable(0, 1)
  handling: List<Evidence> = [:between(2, 2), :did_not_apply, :between(0, 0)]
  expect rubric.outlook([[yes, yes], handling]) == :scored(Range { low: 100_00, high: 100_00 })
  expect rubric.outlook([[unrecorded, yes], handling])
    == :scored(Range { low: 86_67, high: 100_00 })
  expect rubric.outlook([[yes, unrecorded], handling])
    == :scored(Range { low: 60_00, high: 100_00 })
  expect rubric.outlook([[yes, yes], [:between(0, 1), :did_not_apply, unrecorded]])
    == :scored(Range { low: 40_00, high: 75_00 })
  expect rubric.outlook([List.filled(2, :did_not_apply), [:did_not_apply, :did_not_apply, yes]])
    is :unscored
}

test "a range is the least and the most that the missing answers could give" (
  call: Call,
  first: u8,
  second: u8,
) {
  places = List
    .filled_by(call.sections.size, at => at)
    .flat_map(at => List.filled_by(call.sections[at].items.size, position => (at, position)))
  (a, b) = (places[Int(first) % places.size], places[Int(second) % places.size])
  rubric = Rubric(call.design())
  var known = call.answers().map(section => section.map(answer => match answer {
    :level(level) => Evidence.between(level, level)
    :not_applicable => Evidence.did_not_apply
  }))

  known[a.0][a.1] = :between_or_not_applicable(0, 3)
  known[b.0][b.1] = :between_or_not_applicable(0, 3)

  choices: List<Answer> = [:level(0), :level(1), :level(2), :level(3), :not_applicable]
  var scores = List<Int>(), applies = Set<Bool>()
  for one in choices {
    for other in choices {
      var answers = call.answers()
      answers[a.0][a.1] = one
      answers[b.0][b.1] = other
      scores.push(rubric.sheet(answers).score())
      applies.add(rubric.sheet(answers).applies())
    }
  }

  outlook = rubric.outlook(known)
  expect applies == match outlook {
    :scored(_) => Set.of([true])
    :maybe_unscored(_) => Set.of([true, false])
    :unscored => Set.of([false])
  }

  if outlook.range() is some(range) {
    expect range.low == scores.min() and range.high == scores.max()
  }
}
