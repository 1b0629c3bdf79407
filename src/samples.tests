// The forms and calls that several files' tests use.
import json
import ./design { Design, Item, Section }

pub const support_form = `
  {
    "title": "Support calls",
    "scales": [
      {"id": "yes_no", "levels": [{"name": "no", "credit": 0}, {"name": "yes", "credit": 100}]},
      {"id": "quality", "levels": [
        {"name": "poor", "credit": 0}, {"name": "fair", "credit": 50}, {"name": "good", "credit": 100}
      ]}
    ],
    "sections": [
      {"title": "Opening", "weight": 40, "items": [
        {"id": "greeting", "text": "Greeted the caller", "scale": "yes_no", "weight": 1},
        {"id": "identity", "text": "Verified identity", "scale": "yes_no", "weight": 2, "critical": true}
      ]},
      {"title": "Handling", "weight": 60, "items": [
        {"id": "solution", "text": "Solved the problem", "scale": "quality", "weight": 3},
        {"id": "hold", "text": "Asked before a hold", "scale": "yes_no", "weight": 1, "may_not_apply": true},
        {"id": "extra", "text": "Went further", "scale": "yes_no", "bonus": 5}
      ]}
    ]
  }
  `

// Returns the form's JSON with one piece of it replaced.
pub fn support_form_with(piece: Str, replacement: Str) -> Text {
  expect support_form.count(piece) == 1
  support_form.replace(piece, replacement)
}

// Returns a form's JSON with `cap`, which is also JSON, beside its title.
pub fn with_cap(cap: Str, form: Str = support_form) -> Text {
  expect form.count(`"scales":`) == 1
  form.replace(`"scales":`, `"cap": ` + cap + `, "scales":`)
}

pub fn support_design() -> Design { json.decode<Design>(support_form) }

// The sample form, where `quality` has these conversions, with commas between them.
pub fn converting_form(conversions: Str) -> Text {
  support_form_with(`"id": "quality"`, `"id": "quality", "converts": [` + conversions + "]")
}

// A conversion of `quality` to itself, where an old "good" could be any level in this JSON list.
pub fn good_becomes(levels: Str) -> Text {
  `{"poor": ["poor"], "fair": ["fair"], "good": ` + levels + "}"
}

pub const tightening = good_becomes(`["fair", "good"]`)

// The sample form, where this item may not apply.
pub fn form_allowing_not_applicable(id: Str) -> Text {
  support_form_with(`"id": "` + id + `"`, `"id": "` + id + `", "may_not_apply": true`)
}

// The greeting may not apply, and an old "good" could be "fair".
pub fn doubtful_form() -> Text {
  converting_form(tightening).replace(`"id": "greeting"`, `"id": "greeting", "may_not_apply": true`)
}

// The sample form, with a critical question added to its opening.
pub fn consent_design(may_not_apply: Bool = false) -> Design {
  var design = support_design()
  design.sections[0].items.push(Item {
    id: "consent",
    text: "Asked for consent",
    scale: "yes_no",
    weight: 1,
    critical: true,
    may_not_apply,
  })

  design
}

// One section of yes/no items: `a`, which may not apply, then these, and a bonus called `x`.
pub fn short_form(items: List<Item>) -> Text {
  a = Item { id: "a", text: "?", scale: "yes_no", weight: 1, may_not_apply: true }
  x = Item { id: "x", text: "?", scale: "yes_no", bonus: 10 }
  section = Section { title: "s", weight: 1, items: [a] + items + [x] }
  json.encode(Design { ..support_design(), sections: [section] })
}

// Answers to the sample form, and their scores.
pub const good_call = "greeting=yes identity=yes solution=good hold=yes extra=no"      // 100
pub const clean_call = "greeting=yes identity=yes solution=good hold=n/a extra=no"     // 100
pub const bonus_call = "greeting=yes identity=yes solution=good hold=n/a extra=yes"    // 105
pub const greeted_call = "greeting=yes identity=yes solution=fair hold=n/a extra=yes"  // 75
pub const mixed_call = "greeting=no identity=yes solution=fair hold=n/a extra=yes"     // 61.67
pub const failed_call = "greeting=yes identity=no solution=good hold=yes extra=no"     // 60
