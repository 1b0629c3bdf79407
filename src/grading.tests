import ./answers
import ./design { Cap, Item }
import ./model { Call, LowCap }
import ./samples { support_design }
import ./scoring { Line }

test "answers that are written by name, in any order, get the model's score" (
  call: Call,
  cap: LowCap?,
) {
  design = call.design(cap)
  match grade(design, answers.read(design, call.written())) {
    some(card) => expect call.is_scored()
      and (F64(card.score) - 100.0 * call.exact_score(cap)).abs() <= 0.500_002
    none => expect not call.is_scored()
  }
}

test "a critical item with no weight costs its section, even if nothing else there applies" {
  var design = support_design()
  design.sections[0].items[0].may_not_apply = true
  design.sections[0].items[1].weight = 0
  design.check()
  handling: List<Answer> = [:level(1), :not_applicable, :level(0)]

  // Passing it leaves the section out, so that the other one is worth all 100 points.
  passed = grade(design, [[:not_applicable, :level(1)], handling]) else panic("handling applies")
  failed = grade(design, [[:not_applicable, :level(0)], handling]) else panic("handling applies")
  expect passed.sections.map(section => section.deductions()) == [0, 50_00]
  expect failed.sections.map(section => section.deductions()) == [40_00, 30_00]
}

// The sample form's score and bonuses, once its opening has a bonus of 10 as well.
fn with_two_bonuses(cap: Cap, answers: Answers) -> (Int, List<Int>) {
  var design = Design { ..support_design(), cap }
  design.sections[0].items.push(Item { id: "warmth", text: "?", scale: "yes_no", bonus: 10 })
  card = grade(design, answers) else panic("it all applies")
  (card.score, card.sections.map(section => section.bonuses()))
}

test "a cap cuts the form's last bonuses first, and they still make up for a miss" {
  opening: List<Answer> = [:level(1), :level(1), :level(1)]
  handling: List<Answer> = [:level(2), :level(1), :level(1)]
  expect with_two_bonuses(115, [opening, handling]) == (115_00, [10_00, 5_00])
  expect with_two_bonuses(112, [opening, handling]) == (112_00, [10_00, 2_00])
  expect with_two_bonuses(103, [opening, handling]) == (103_00, [3_00, 0])
  expect with_two_bonuses(100, [opening, handling]) == (100_00, [0, 0])
  expect with_two_bonuses(100, [[:level(0), :level(1), :level(1)], handling])
    == (100_00, [10_00, 3_33])
}

test "a cap only cuts bonuses, and only those of a call that would score above it" (
  call: Call,
  cap: LowCap,
) {
  uncapped = grade(call.design(), call.answers()) else return
  card = grade(call.design(cap), call.answers()) else panic("a cap leaves a call scored")
  expect if uncapped.score <= 100 * cap { card == uncapped } else { card.score == 100 * cap }

  var total = 100_00
  for at, section in uncapped.sections {
    expect card.sections[at].outcome == section.outcome
    for i, earned in section.lines {
      line = card.sections[at].lines[i]
      expect line.bonus <= earned.bonus and line == Line { ..earned, bonus: line.bonus }
      total += line.bonus - line.deduction
    }
  }

  expect total == card.score
}
