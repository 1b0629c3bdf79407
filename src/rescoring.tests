import json
import ./design { ScaleLevel }
import ./history { History }
import ./model { Call }
import ./rubric { Range, Rubric }
import ./samples { converting_form, good_becomes, support_design, support_form_with }
import ./state { State, Version }

// The greeting was missed, the solution was fair and there was no hold, which scored 56.67.
const recorded: Answers = [[:level(0), :level(1)], [:level(1), :not_applicable, :level(0)]]

// No other has been adopted since this version, so none of its answers is outdated.
fn from_latest(version: Design, redesign: Design) -> Translation {
  var state = State {}, history = History(redesign)
  adopted = Version { design: version, adopted_by: "lee", adopted_at: Moment.epoch() }
  state.versions.insert(("form", 1), adopted)
  Translation(history.past_version(state, "form", 1), redesign)
}

fn rescored(redesign: Design) -> (Int, Int) {
  redesign.check() catch _ { panic("the redesign is flawed") }
  known = from_latest(support_design(), redesign).evidence(recorded)
  range = Rubric(redesign).outlook(known).range() else panic("something applies")
  (range.low, range.high)
}

fn rescored_with(piece: Str, replacement: Str) -> (Int, Int) {
  rescored(json.decode<Design>(support_form_with(piece, replacement)))
}

test "new weights, credits, wording and critical items give an exact score" {
  expect rescored_with(`"Greeted the caller"`, `"Said hello"`) == (56_67, 56_67)
  expect rescored_with(`"weight": 40`, `"weight": 90`) == (60_00, 60_00)
  expect rescored_with(`"credit": 50`, `"credit": 75`) == (71_67, 71_67)
  expect rescored_with(`"weight": 3`, `"weight": 3, "critical": true`) == (26_67, 26_67)
}

test "an item keeps its answer when it moves, and a dropped one is ignored" {
  var design = support_design()
  greeting = design.sections[0].items.remove(0)
  expect rescored(design) == (70_00, 70_00)
  design.sections[1].items.push(greeting)
  design.sections.reverse()
  expect rescored(design) == (62_50, 62_50)
}

test "a new item gives a range" {
  expect rescored_with(`"id": "greeting"`, `"id": "welcome"`) == (56_67, 70_00)
  expect rescored_with(`"id": "identity"`, `"id": "consent"`) == (30_00, 56_67)
  expect rescored_with(`"id": "extra"`, `"id": "upsell"`) == (56_67, 61_67)
}

test "an item that didn't apply gives a range once it has to be answered" {
  expect rescored_with(`, "may_not_apply": true`, "") == (49_17, 64_17)
}

test "an answer on another scale gives a range, even if its name is on both" {
  expect rescored_with(`"good"`, `"great"`) == (26_67, 86_67)

  var design = support_design()
  design.scales[0].levels[0].name = "yes"
  design.scales[0].levels[1].name = "no"
  expect rescored(design) == (30_00, 75_00)
}

test "a redesign that only reorders the form changes no score" (call: Call) {
  var redesign = call.design()
  redesign.sections.reverse()
  for edit section in redesign.sections { section.items.reverse() }

  sheet = Rubric(call.design()).sheet(call.answers())
  known = from_latest(call.design(), redesign).evidence(call.answers())
  same = Range { low: sheet.score(), high: sheet.score() }
  expect Rubric(redesign).outlook(known) == if sheet.applies() { :scored(same) } else { :unscored }
}

fn rescored_on_pass_fail(conversion: Str) -> (Int, Int) {
  var design = json.decode<Design>(converting_form(conversion))
  design.scales[1].levels = [
    ScaleLevel { name: "fail", credit: 0 },
    ScaleLevel { name: "weak", credit: 25 },
    ScaleLevel { name: "pass", credit: 100 },
  ]

  rescored(design)
}

test "a conversion settles an answer on another scale, or narrows its range" {
  expect rescored_on_pass_fail(`{"poor": ["fail"], "fair": ["pass"], "good": ["pass"]}`)
    == (86_67, 86_67)
  expect rescored_on_pass_fail(`{"good": ["pass"], "fair": ["weak", "fail"], "poor": ["fail"]}`)
    == (26_67, 41_67)
}

test "a conversion is only for a scale with exactly its levels" {
  expect rescored_on_pass_fail(`{"poor": ["fail"], "fair": ["pass"]}`) == (26_67, 86_67)
  expect rescored_on_pass_fail(
    `{"poor": ["fail"], "fair": ["pass"], "good": ["pass"], "top": ["pass"]}`
  ) == (26_67, 86_67)
}

test "a conversion is obeyed even if the scale keeps its names" {
  swapped = `"id": "yes_no", "converts": [{"no": ["yes"], "yes": ["no"]}]`
  expect rescored_with(`"id": "yes_no"`, swapped) == (35_00, 35_00)
}

// What's known of a "good" solution, where its version and the redesign convert it to these lists.
fn good_solution(old_list: Str, new_list: Str) -> Evidence {
  forms = [old_list, new_list].map(list => json.decode<Design>(converting_form(good_becomes(list))))
  var answers = copy recorded
  answers[1][0] = :level(2)
  from_latest(forms[0], forms[1]).evidence(answers)[1][0]
}

test "two conversions are the same if they give the same levels, in any order or with repeats" {
  expect good_solution(`["fair", "good"]`, `["good", "fair", "good"]`) is :between(2, 2)
  expect good_solution(`["poor", "good"]`, `["poor", "fair", "good"]`) is :between(0, 2)
  expect good_solution(`["poor", "fair", "good"]`, `["poor", "good"]`) is :between(0, 2)
}

test "a call that could only fail or go unscored has a range up to full marks" {
  var design = support_design()
  design.sections.remove(0)
  design.sections[0].items.truncate(2)
  design.sections[0].items[0] = Item { id: "consent", text: "?", scale: "yes_no", critical: true }
  expect rescored(design) == (0, 100_00)
}

test "a call whose only item may not have applied could still be scored" {
  var design = support_design()
  design.sections.truncate(1)
  design.sections[0].items.remove(0)
  design.sections[0].items[0].may_not_apply = true
  known = from_latest(support_design(), design).evidence(recorded)
  expect Rubric(design).outlook(known) == :maybe_unscored(Range { low: 100_00, high: 100_00 })
}
