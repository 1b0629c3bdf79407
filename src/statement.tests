import json
import ./grading
import ./model { Call, LowCap }

test "each line that's sent has its own item's answer and cost, and only a miss has one" (
  call: Call,
) {
  (design, given) = (call.design(), call.answers())
  card = grading.grade(design, given) else return
  sent = json.parse(json.encode(Statement(design, given, card)))
  for at, section in call.sections {
    for position, item in section.items {
      line = sent.at("sections").item(at).at("items").item(position)
      (deduction, cost) = (line.at("deduction").float(), call.exact_cost(section, item))
      expect line.at("answer").text() == call.written()[line.at("id").text()]
      expect line.at("missed").bool() == item.is_missed()
      expect if item.is_missed() {
        (deduction - cost).abs() <= 0.010_000_1
      } else {
        deduction == 0.0
      }
    }
  }
}

fn as_sent(design: Design, given: Answers) -> json.Doc? {
  json.parse(json.encode(Statement(design, given, try grading.grade(design, given))))
}

fn hundredths(node: json.Node) -> Int { node.decode<Points>().units }

fn bonuses_in(sent: json.Doc) -> Int {
  sent.at("sections")
    .items()
    .map(section => {
      section.at("items").items().map(line => hundredths(line.at("bonus"))).sum()
    })
    .sum()
}

test "every point that's missing from the bonuses is shown as taken off by the cap" (
  call: Call,
  cap: LowCap?,
) {
  in_full = as_sent(call.design(), call.answers()) else return
  sent = as_sent(call.design(cap), call.answers()) else panic("a cap leaves a call scored")
  missing = bonuses_in(in_full) - bonuses_in(sent)
  expect (sent.root().tree().get("capped") is not none) == (missing > 0)
  if missing > 0 {
    expect sent.at("capped").at("cap").int() == cap
    expect hundredths(sent.at("capped").at("took_off")) == missing
  }
}
