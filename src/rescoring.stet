// What an old review's answers say about a redesign's items.
import ./design { Design, Item, Scale }
import ./rubric { Answers, Evidence }

// Where an old review has an item's answer, and what each answer means in the redesign.
data Source { section: Int, position: Int, by_level: List<Evidence>, if_not_applicable: Evidence }

// For each item of the redesign, or none if the old form didn't ask it.
pub type Translation { sources: List<List<Source?>> }

// Items are matched by id, wherever they've moved to.
pub fn Translation.new(from: Design, to: Design) -> Translation {
  var places = Map<Text, (Int, Int)>()
  for section, each in from.sections {
    for position, item in each.items { places[item.id] = (section, position) }
  }

  sources = to.sections.map(each => each.items.map(item => {
    (section, position) = try places.get(item.id)
    old_scale = from.scale_of(from.sections[section].items[position])
    some(Source {
      section,
      position,
      by_level: meanings(old_scale, to.scale_of(item)),
      if_not_applicable: if item.may_not_apply { :did_not_apply } else { :unrecorded },
    })
  }))

  Translation { sources }
}

// A name alone doesn't carry over, since a 3 out of 5 isn't a 3 out of 3.
fn meanings(from: Scale, to: Scale) -> List<Evidence> {
  if from.names() == to.names() {
    return List.filled_by(to.levels.size, at => :between(at, at))
  }

  found = to.find_conversion(from.names())
    else return List.filled(from.levels.size, :between(0, to.levels.size - 1))
  from.levels.map(level => span(to, to.converts[found][level.name]))
}

fn span(scale: Scale, names: [Text]) -> Evidence {
  levels = names.map(name => scale.find_level(name) else panic("a conversion's levels are checked"))
  (some(low), some(high)) = (levels.min(), levels.max()) else panic("a conversion lists a level")
  :between(low, high)
}

// `answers` has to be from a review on the old form.
pub fn Translation.evidence(self, answers: Answers) -> List<List<Evidence>> {
  @sources.map(section => section.map(found => {
    source = found else return Evidence.unrecorded
    match answers[source.section][source.position] {
      :level(level) => source.by_level[level]
      :not_applicable => source.if_not_applicable
    }
  }))
}
