import codec
import ./design { Conversion, Item }
import ./redesigns { Edit, Form }
import ./samples { converting_form, support_design, support_form_with }

fn solution_in(form: Str) -> Way { ways_in(json.decode<Design>(form))["solution"] }

test "wording, weights, credits, the section and the scale's id make no difference" {
  var design = support_design()
  design.scales[1].id = "stars"
  design.scales[1].levels[1].credit = 75
  var solution = design.sections[1].items.remove(0)
  solution = Item { ..solution, text: "Fixed it", scale: "stars", weight: 9, critical: true }
  design.sections[0].items.push(solution)
  expect ways_in(design)["solution"] == ways_in(support_design())["solution"]
}

test "allowing n/a, renaming a level or adding any conversion does" {
  way = ways_in(support_design())["solution"]
  expect solution_in(support_form_with(`"weight": 3`, `"weight": 3, "may_not_apply": true`)) != way
  expect solution_in(support_form_with(`"fair"`, `"Fair"`)) != way
  expect solution_in(converting_form(`{"a": ["poor"], "b": ["good"]}`)) != way
}

fn digest_with(converts: Str) -> [u8; 32] {
  digest(Scale { ..support_design().scales[1], converts: json.decode<List<Conversion>>(converts) })
}

test "conversions are the same in any order, and with repeats" {
  first = digest_with(`[{"a": ["poor"], "b": ["fair", "good"]}, {"c": ["poor"], "d": ["good"]}]`)
  expect digest_with(
    `[{"d": ["good", "good"], "c": ["poor"]}, {"b": ["good", "fair"], "a": ["poor"]}]`
  ) == first
  expect digest_with(`[{"a": ["poor"], "d": ["good"]}, {"c": ["poor"], "b": ["fair", "good"]}]`)
    != first
}

// Python's hashlib gave this digest.
test "a digest is the one that earlier releases saved" {
  expect codec.hex(digest_with(`[{"é": ["good", "fair"], "a\"": ["poor"]}]`))
    == "f6cc297a000a819ad3391de790566daf9a404eb372c7e7c0b87b91d0bf73c9da"
}

test "two designs ask an item the same way just when the model says so" (
  form: Form,
  edits: [Edit; 2],
  unrelated: Form,
) {
  var edited = form
  for change in edits { edited.apply(change) }
  for other in [edited.design(), unrelated.design()] {
    for id, way in ways_in(form.design()) {
      expect (ways_in(other).get(id) == way) == redesigns.ask_alike(form.design(), other, id)
    }
  }
}
