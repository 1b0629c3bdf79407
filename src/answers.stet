// A review's answers as people write them: the name of a level for each item's id.
import ./design { Design, Flaw, Item, not_applicable }
import ./rubric { Answer, Answers }

// Every item has to be answered, since a default would be a guess.
pub fn read(design: Design, written: Map<Text, Text>) -> Answers {
  ids = Set.of(design.sections.flat_map(section => section.items.map(item => item.id)))
  for id, _ in written {
    if not ids.has(id) {
      fail Flaw { field: "answers.{id}", reason: "isn't an item of the form" }
    }
  }

  design.sections.map(section => section.items.map(item => read_one(design, item, written)))
}

fn read_one(design: Design, item: Item, written: Map<Text, Text>) -> Answer {
  field = "answers.{item.id}"
  name = written.get(item.id) else fail Flaw { field, reason: "is missing" }
  if name == not_applicable {
    if not item.may_not_apply { fail Flaw { field, reason: "always applies" } }
    return :not_applicable
  }

  :level(design.scale_of(item).find_level(name)
    else fail Flaw { field, reason: "isn't on its scale" })
}

pub fn name_of(design: Design, item: Item, answer: Answer) -> Text {
  match answer {
    :level(level) => design.scale_of(item).levels[level].name
    :not_applicable => not_applicable
  }
}
