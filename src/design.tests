import ./samples { converting_form, support_design, support_form_with }

// Returns the field that's at fault.
fn flaw_in(form: Str) -> Text? {
  design = json.decode<Design>(form)
  design.check() catch Flaw(flaw) { return flaw.field }
  none
}

fn flaw_after(piece: Str, replacement: Str) -> Text? {
  flaw_in(support_form_with(piece, replacement))
}

test "the sample form is usable" { support_design().check() }

test "ids and level names can't be repeated" {
  expect flaw_after(`"id": "quality"`, `"id": "yes_no"`) == "scales[1].id"
  expect flaw_after(`"id": "hold"`, `"id": "greeting"`) == "sections[1].items[1].id"
  expect flaw_after(`"fair"`, `"poor"`) == "scales[1].levels[1].name"
  expect flaw_after(`"fair"`, `"n/a"`) == "scales[1].levels[1].name"
}

test "a scale rises from no credit to full credit" {
  expect flaw_after(`"poor", "credit": 0`, `"poor", "credit": 1`) == "scales[1].levels[0].credit"
  expect flaw_after(`"good", "credit": 100`, `"good", "credit": 99`) == "scales[1].levels[2].credit"
  expect flaw_after(`"credit": 50}`, `"credit": 50}, {"name": "ok", "credit": 49}`)
    == "scales[1].levels[2].credit"
  expect flaw_after(`"credit": 50`, `"credit": 100`) is none
}

test "an item is weighted, critical or a bonus, on one of the form's scales" {
  expect flaw_after(`"scale": "quality"`, `"scale": "stars"`) == "sections[1].items[0].scale"
  expect flaw_after(`"weight": 3`, `"weight": 0`) == "sections[1].items[0].weight"
  expect flaw_after(`"bonus": 5`, `"bonus": 5, "weight": 1`) == "sections[1].items[2].weight"
  expect flaw_after(`"bonus": 5`, `"bonus": 5, "critical": true`) == "sections[1].items[2].critical"
  expect flaw_after(`"weight": 2, "critical"`, `"critical"`) is none
}

test "a pass level is for a critical item, and can be failed" {
  field = "sections[1].items[0].passes_at"
  expect flaw_after(`"weight": 3`, `"critical": true, "passes_at": "fair"`) is none
  expect flaw_after(`"weight": 3`, `"critical": true, "passes_at": "poor"`) == field
  expect flaw_after(`"weight": 3`, `"critical": true, "passes_at": "yes"`) == field
  expect flaw_after(`"weight": 3`, `"weight": 3, "passes_at": "fair"`) == field
}

test "a section needs a weighted item" {
  var design = support_design()
  design.sections[0].items[0].critical = true
  for edit item in design.sections[0].items { item.weight = 0 }
  expect design.check() fails Flaw { field: "sections[0].items", .. }
}

fn conversion_flaw(conversions: Str) -> Text? { flaw_in(converting_form(conversions)) }

test "a conversion leads to the scale's own levels, and is the only one from its scale" {
  usable = `{"no": ["poor"], "yes": ["fair", "good"]}`
  expect conversion_flaw(usable) is none
  expect conversion_flaw(`{"no": ["poor"]}`) == "scales[1].converts[0]"
  expect conversion_flaw(`{"no": ["poor"], "yes": []}`) == "scales[1].converts[0].yes"
  expect conversion_flaw(`{"no": ["bad"], "yes": ["good"]}`) == "scales[1].converts[0].no"
  expect conversion_flaw(usable + `, {"yes": ["good"], "no": ["poor"]}`) == "scales[1].converts[1]"
}

// A trial goes through the list for every item, so a draft with this one took most of a minute.
test "a conversion can't be padded with repeats" {
  padded = `"poor", `.repeat(400_000) + `"poor"`
  expect conversion_flaw(`{"no": [` + padded + `], "yes": ["good"]}`) == "scales[1].converts[0].no"
  expect conversion_flaw(`{"no": ["poor", "fair", "good"], "yes": ["good"]}`) is none
}
