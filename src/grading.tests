import ./answers
import ./model { Call }
import ./samples { support_design }

test "answers that are written by name, in any order, get the model's score" (call: Call) {
  design = call.design()
  match grade(design, answers.read(design, call.written())) {
    some(card) =>
      expect call.is_scored() and (F64(card.score) - 100.0 * call.exact_score()).abs() <= 0.500_002
    none => expect not call.is_scored()
  }
}

test "a critical item with no weight costs its section, even if nothing else there applies" {
  var design = support_design()
  design.sections[0].items[0].may_not_apply = true
  design.sections[0].items[1].weight = 0
  design.check()
  handling: List<Answer> = [:level(1), :not_applicable, :level(0)]

  // Passing it leaves the section out, so that the other one is worth all 100 points.
  passed = grade(design, [[:not_applicable, :level(1)], handling]) else panic("handling applies")
  failed = grade(design, [[:not_applicable, :level(0)], handling]) else panic("handling applies")
  expect passed.sections.map(section => section.deductions()) == [0, 50_00]
  expect failed.sections.map(section => section.deductions()) == [40_00, 30_00]
}
