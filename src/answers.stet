// A review's answers as people write them: the name of a level for each item's id.
import ./design { Design, Flaw, Item, not_applicable }
import ./meaning { answers_form, answers_item, has_item, is_called, is_offered, is_written_as }
import ./rubric { Answer, Answers }

// Every item has to be answered, since a default would be a guess.
pub fn read(design: Design, written: Map<Text, Text>) -> Answers {
  claim if succeeds { is_written_as(design, result, written) }
  claim if succeeds {
    every id, _ in written { has_item(design, id) }
  }

  claim if answers_form(design, written) { succeeds }

  ids = Set.of(design.sections.flat_map(section => section.items.map(item => item.id)))
  for id, _ in written {
    if not ids.has(id) {
      fail Flaw { field: "answers.{id}", reason: "isn't an item of the form" }
    }
  }

  design.sections.map(section => section.items.map(item => read_one(design, item, written)))
}

fn read_one(design: Design, item: Item, written: Map<Text, Text>) -> Answer {
  claim succeeds == answers_item(design, item, written)
  claim if succeeds {
    is_offered(design, item, result)
      and written.get(item.id) is some(name)
      and is_called(design, item, result, name)
  }

  field = "answers.{item.id}"
  name = written.get(item.id) else fail Flaw { field, reason: "is missing" }
  if name == not_applicable {
    if not item.may_not_apply { fail Flaw { field, reason: "always applies" } }
    return :not_applicable
  }

  :level(design.scale_of(item).find_level(name)
    else fail Flaw { field, reason: "isn't on its scale" })
}

pub fn name_of(design: Design, item: Item, answer: Answer) -> Text {
  claim is_called(design, item, answer, result)

  match answer {
    :level(level) => design.scale_of(item).levels[level].name
    :not_applicable => not_applicable
  }
}
