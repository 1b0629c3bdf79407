import ./answers
import ./model { Call }

test "answers that are written by name, in any order, get the model's score" (call: Call) {
  design = call.design()
  match grade(design, answers.read(design, call.written())) {
    some(card) =>
      expect call.is_scored() and (F64(card.score) - 100.0 * call.exact_score()).abs() <= 0.500_002
    none => expect not call.is_scored()
  }
}
