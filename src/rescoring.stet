// What an old review's answers say about a redesign's items.
import ./design { Conversion, Design, Item, Scale, ScaleLevel }
import ./meaning {
  conversions_for, could_convert, could_have_given, is_usable, is_usable_scale, levels_for,
}
import ./rubric { Answers, Evidence, allows_all }

// Where an old review has an item's answer, and what each answer means in the redesign.
data Source { section: Int, position: Int, by_level: List<Evidence>, if_not_applicable: Evidence }

// For each item of the redesign, or none if the old form didn't ask it.
pub type Translation { sources: List<List<Source?>> }

pub spec fn Translation.is_between(self, from: Design, to: Design) -> Bool {
  @sources.size == to.sections.size and every at, section in to.sections {
    @sources[at].size == section.items.size and every i, item in section.items {
      if @sources[at][i] is some(source) { source.is_for(from, to, item) }
    }
  }
}

spec fn Source.is_for(self, from: Design, to: Design, item: Item) -> Bool {
  section = from.sections.get(@section) else return false
  old_item = section.items.get(@position) else return false
  old_item.id == item.id
    and (@if_not_applicable is :unrecorded
      or (@if_not_applicable is :did_not_apply and item.may_not_apply))
    and cover(
      @by_level,
      levels_for(from, old_item),
      levels_for(to, item),
      conversions_for(to, item),
    )
}

// Whether the evidence for each old level allows every level that it could stand for.
spec fn cover(
  by_level: [Evidence],
  old_levels: [ScaleLevel],
  levels: [ScaleLevel],
  conversions: [Conversion],
) -> Bool {
  by_level.size == old_levels.size and every old_level, known in by_level {
    known is :between(low, high) and every level in 0..levels.size {
      if could_convert(old_levels, old_level, levels, conversions, level) { low <= level <= high }
    }
  }
}

// Items are matched by id, wherever they've moved to.
pub fn Translation.new(from: Design, to: Design) -> Translation {
  claim if is_usable(to) { result.is_between(from, to) }

  places = places_in(from)
  sources = to.sections.map(each => each.items.map(item => {
    (section, position) = try places.get(item.id)
    old_scale = from.scale_of(from.sections[section].items[position])
    some(Source {
      section,
      position,
      by_level: meanings(old_scale, to.scale_of(item)),
      if_not_applicable: if item.may_not_apply { :did_not_apply } else { :unrecorded },
    })
  }))

  Translation { sources }
}

// Each item's section, and its position there, by its id.
fn places_in(design: Design) -> Map<Text, (Int, Int)> {
  claim every id, place in result { is_at(design, id, place) }

  var places = Map<Text, (Int, Int)>()
  for section, each in design.sections {
    invariant every id, place in places { is_at(design, id, place) }

    for position, item in each.items {
      invariant every id, place in places { is_at(design, id, place) }

      places[item.id] = (section, position)
    }
  }

  places
}

spec fn is_at(design: Design, id: Str, place: (Int, Int)) -> Bool {
  design.sections.get(place.0) is some(section)
    and section.items.get(place.1) is some(item)
    and item.id == id
}

// A name alone doesn't carry over, since a 3 out of 5 isn't a 3 out of 3.
fn meanings(from: Scale, to: Scale) -> List<Evidence> {
  claim if is_usable_scale(to.levels) { cover(result, from.levels, to.levels, to.converts) }

  if from.names() == to.names() {
    return List.filled_by(to.levels.size, at => :between(at, at))
  }

  found = to.find_conversion(from.names())
    else return List.filled(from.levels.size, :between(0, to.levels.size - 1))
  from.levels.map(level => span(to, to.converts[found][level.name]))
}

fn span(scale: Scale, names: [Text]) -> Evidence {
  claim if is_usable_scale(scale.levels) {
    result is :between(low, high) and every at, level in scale.levels {
      if names.has(level.name) { low <= at <= high }
    }
  }

  levels = names.map(name => scale.find_level(name) else panic("a conversion's levels are checked"))
  (some(low), some(high)) = (levels.min(), levels.max()) else panic("a conversion lists a level")
  :between(low, high)
}

// `answers` has to be from a review on the old form.
pub fn Translation.evidence(self, answers: Answers) -> List<List<Evidence>> {
  @sources.map(section => section.map(found => {
    source = found else return Evidence.unrecorded
    match answers[source.section][source.position] {
      :level(level) => source.by_level[level]
      :not_applicable => source.if_not_applicable
    }
  }))
}

pub proof fn evidence_allows_what_could_have_been(
  translation: Translation,
  from: Design,
  recorded: Answers,
  to: Design,
  actual: Answers,
) {
  require translation.is_between(from, to) and could_have_given(from, recorded, to, actual)
  claim if translation.evidence(recorded) returns known { allows_all(known, actual) }
}
