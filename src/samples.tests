// A form that several files' tests use.
import json
import ./design { Design }

pub const support_form = `
  {
    "title": "Support calls",
    "scales": [
      {"id": "yes_no", "levels": [{"name": "no", "credit": 0}, {"name": "yes", "credit": 100}]},
      {"id": "quality", "levels": [
        {"name": "poor", "credit": 0}, {"name": "fair", "credit": 50}, {"name": "good", "credit": 100}
      ]}
    ],
    "sections": [
      {"title": "Opening", "weight": 40, "items": [
        {"id": "greeting", "text": "Greeted the caller", "scale": "yes_no", "weight": 1},
        {"id": "identity", "text": "Verified identity", "scale": "yes_no", "weight": 2, "critical": true}
      ]},
      {"title": "Handling", "weight": 60, "items": [
        {"id": "solution", "text": "Solved the problem", "scale": "quality", "weight": 3},
        {"id": "hold", "text": "Asked before a hold", "scale": "yes_no", "weight": 1, "may_not_apply": true},
        {"id": "extra", "text": "Went further", "scale": "yes_no", "bonus": 5}
      ]}
    ]
  }
  `

// Returns the form's JSON with one piece of it replaced.
pub fn support_form_with(piece: Str, replacement: Str) -> Text {
  expect support_form.count(piece) == 1
  support_form.replace(piece, replacement)
}

// Returns a form's JSON with `cap`, which is also JSON, beside its title.
pub fn with_cap(cap: Str, form: Str = support_form) -> Text {
  expect form.count(`"scales":`) == 1
  form.replace(`"scales":`, `"cap": ` + cap + `, "scales":`)
}

pub fn support_design() -> Design { json.decode<Design>(support_form) }

// The sample form, where `quality` has these conversions, with commas between them.
pub fn converting_form(conversions: Str) -> Text {
  support_form_with(`"id": "quality"`, `"id": "quality", "converts": [` + conversions + "]")
}

// A conversion of `quality` to itself, where an old "good" could be any level in this JSON list.
pub fn good_becomes(levels: Str) -> Text {
  `{"poor": ["poor"], "fair": ["fair"], "good": ` + levels + "}"
}

pub const tightening = good_becomes(`["fair", "good"]`)
