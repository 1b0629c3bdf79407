import json
import ./grading
import ./model { Call }

test "each line that's sent has its own item's answer and cost, and only a miss has one" (
  call: Call,
) {
  (design, given) = (call.design(), call.answers())
  card = grading.grade(design, given) else return
  sent = json.parse(json.encode(Statement(design, given, card)))
  for at, section in call.sections {
    for position, item in section.items {
      line = sent.at("sections").item(at).at("items").item(position)
      (deduction, cost) = (line.at("deduction").float(), call.exact_cost(section, item))
      expect line.at("answer").text() == call.written()[line.at("id").text()]
      expect line.at("missed").bool() == item.is_missed()
      expect if item.is_missed() {
        (deduction - cost).abs() <= 0.010_000_1
      } else {
        deduction == 0.0
      }
    }
  }
}
