// What an old review's answers say about a redesign's items.
import ./design { Conversion, Design, Item, Scale, ScaleLevel }
import ./history { PastVersion }
import ./meaning {
  Origin, conversions_for, could_convert, could_have_given, could_roughly_have_given, fills_in,
  has_item, is_at, is_usable, is_usable_scale, levels_for,
}
import ./rubric {
  Answer, Answers, Evidence, Heard, Level, allows_all, is_a_wide_end, is_about, is_an_end,
}

part choices

// Where an old review has an item's answer, and what each answer means in the redesign.
data Asked {
  section: Int,
  position: Int,
  by_level: List<Evidence>,
  if_not_applicable: Evidence,
  may_not_have_applied: Bool,  // The redesign takes "n/a", and the old form had no way to say so.
}

type Source = asked(Asked) | new(Evidence)

// A source for each item of the redesign.
pub type Translation { sources: List<List<Source>> }

pub spec fn Translation.is_between(self, origin: Origin, redesign: Design) -> Bool {
  @sources.size == redesign.sections.size and every at, section in redesign.sections {
    @sources[at].size == section.items.size
      and every i, item in section.items { @sources[at][i].is_for(origin, redesign, item) }
  }
}

spec fn Source.is_for(self, origin: Origin, redesign: Design, item: Item) -> Bool {
  match self {
    :asked(asked) => asked.is_for(origin, redesign, item)
    :new(known) => not has_item(origin.design, item.id) and is_any_answer(known, redesign, item)
  }
}

spec fn Asked.is_for(self, origin: Origin, redesign: Design, item: Item) -> Bool {
  section = origin.design.sections.get(@section) else return false
  old_item = section.items.get(@position) else return false
  old_item.id == item.id
    and @may_not_have_applied == (item.may_not_apply and not old_item.may_not_apply)
    and (if item.may_not_apply {
      @if_not_applicable is :did_not_apply
    } else {
      is_any_answer(@if_not_applicable, redesign, item)
    })
    and @by_level.size == levels_for(origin.design, old_item).size
    and every old_level, known in @by_level {
      if meaning.is_outdated(origin, old_item, old_level, redesign) {
        known is :between(0, high) and high == levels_for(redesign, item).size - 1
      } else {
        covers(
          known,
          levels_for(origin.design, old_item),
          conversions_for(origin.design, old_item),
          old_level,
          levels_for(redesign, item),
          conversions_for(redesign, item),
        )
      }
    }
}

// Whether the evidence allows just the answers that the form offers.
spec fn is_any_answer(known: Evidence, design: Design, item: Item) -> Bool {
  top = levels_for(design, item).size - 1
  if item.may_not_apply {
    known is :between_or_not_applicable(0, high) and high == top
  } else {
    known is :between(0, high) and high == top
  }
}

// Whether the evidence runs from the lowest level that an old one could stand for to the highest.
spec fn covers(
  known: Evidence,
  old_levels: [ScaleLevel],
  old_conversions: [Conversion],
  old_level: Int,
  levels: [ScaleLevel],
  conversions: [Conversion],
) -> Bool {
  known is :between(low, high)
    and could_convert(old_levels, old_conversions, old_level, levels, conversions, low)
    and could_convert(old_levels, old_conversions, old_level, levels, conversions, high)
    and every level in 0..levels.size {
      if could_convert(old_levels, old_conversions, old_level, levels, conversions, level) {
        low <= level <= high
      }
    }
}

// Items are matched by id, wherever they've moved to.
pub fn Translation.new(past: PastVersion, redesign: Design) -> Translation {
  claim every origin: Origin {
    if is_usable(redesign) and past.is_for(origin, redesign) { result.is_between(origin, redesign) }
  }

  places = places_in(past.design)
  sources = redesign.sections.map(each => each.items.map(item => {
    scale = redesign.scale_of(item)
    any_level = Evidence.between(0, scale.levels.size - 1)
    (section, position) = places.get(item.id) else return Source.new(
      if item.may_not_apply { any_level.or_not_applicable() } else { any_level }
    )

    old_item = past.design.sections[section].items[position]
    meant = meanings(past.design.scale_of(old_item), scale)
    Source.asked(Asked {
      section,
      position,
      by_level: List.filled_by(meant.size, level => {
        if past.outdated[section][position][level] { any_level } else { meant[level] }
      }),
      if_not_applicable: if item.may_not_apply { :did_not_apply } else { any_level },
      may_not_have_applied: item.may_not_apply and not old_item.may_not_apply,
    })
  }))

  Translation { sources }
}

// Each item's section, and its position there, by its id.
fn places_in(design: Design) -> Map<Text, (Int, Int)> {
  claim every id, place in result { is_at(design, id, place.0, place.1) }
  claim every section in design.sections {
    every item in section.items { result.has(item.id) }
  }

  var places = Map<Text, (Int, Int)>()
  for section, each in design.sections {
    for position, item in each.items { places[item.id] = (section, position) }
  }

  places
}

// A name alone doesn't carry over, since a 3 out of 5 isn't a 3 out of 3.
fn meanings(from: Scale, to: Scale) -> List<Evidence> {
  claim if is_usable_scale(to.levels) {
    result.size == from.levels.size and every old_level, known in result {
      covers(known, from.levels, from.converts, old_level, to.levels, to.converts)
    }
  }

  if keeps_its_meaning(from, to) {
    return List.filled_by(to.levels.size, at => :between(at, at))
  }

  found = to.find_conversion(from.names())
    else return List.filled(from.levels.size, :between(0, to.levels.size - 1))
  from.levels.map(level => span(to, to.converts[found][level.name]))
}

// A draft starts as a copy of the form in use, so a conversion that the old scale already had
// isn't news about its answers.
fn keeps_its_meaning(from: Scale, to: Scale) -> Bool {
  claim result == meaning.answer_stands(from.levels, from.converts, to.levels, to.converts)

  names = from.names()
  if names != to.names() { return false }
  now = to.find_conversion(names) else return true
  was = from.find_conversion(names) else return false
  names.all(name => {
    old_list = from.converts[was][name]
    new_list = to.converts[now][name]
    names.all(level => old_list.has(level) == new_list.has(level))
  })
}

fn span(scale: Scale, names: [Text]) -> Evidence {
  claim if is_usable_scale(scale.levels) {
    result is :between(low, high)
      and low < scale.levels.size
      and names.has(scale.levels[low].name)
      and high < scale.levels.size
      and names.has(scale.levels[high].name)
      and every at, level in scale.levels {
        if names.has(level.name) { low <= at <= high }
      }
  }

  levels = names.map(name => scale.find_level(name) else panic("a conversion's levels are checked"))
  (some(low), some(high)) = (levels.min(), levels.max()) else panic("a conversion lists a level")
  :between(low, high)
}

// `answers` has to be from a review on the old form.
pub fn Translation.evidence(self, answers: Answers) -> List<List<Evidence>> {
  @sources.map(section => section.map(source => source.evidence(answers)))
}

fn Source.evidence(self, answers: Answers) -> Evidence {
  match self {
    :new(known) => known
    :asked(asked) => match answers[asked.section][asked.position] {
      :level(level) if asked.may_not_have_applied => asked.by_level[level].or_not_applicable()
      :level(level) => asked.by_level[level]
      :not_applicable => asked.if_not_applicable
    }
  }
}

// The same, once what the review's follow-ups heard is taken as recorded.
pub fn Translation.evidence_with(
  self,
  answers: Answers,
  heard: Heard,
  redesign: Design,
) -> List<List<Evidence>> {
  known = @evidence(answers)
  if heard.is_empty() { return known }
  List.filled_by(known.size, at => List.filled_by(known[at].size, i => {
    answer = heard.get(redesign.sections[at].items[i].id) else return known[at][i]
    known[at][i].narrowed_to(answer)
  }))
}

pub proof fn evidence_allows_what_could_have_been(
  translation: Translation,
  origin: Origin,
  recorded: Answers,
  heard: Heard,
  redesign: Design,
  actual: Answers,
) {
  require translation.is_between(origin, redesign)
    and could_have_given(origin, recorded, heard, redesign, actual)
  claim if translation.evidence_with(recorded, heard, redesign) returns known {
    allows_all(known, actual)
  }
}

pub proof fn hearing_more_narrows_the_evidence(
  translation: Translation,
  recorded: Answers,
  less: Heard,
  more: Heard,
  redesign: Design,
) {
  require every id, answer in less { more.get(id) == answer }
  claim if translation.evidence_with(recorded, more, redesign) returns narrow
      and translation.evidence_with(recorded, less, redesign) returns wide {
    rubric.narrows(narrow, wide)
  }
}

pub proof fn a_copy_knows_every_answer(
  translation: Translation,
  origin: Origin,
  recorded: Answers,
  heard: Heard,
) {
  spec design = origin.design

  require is_usable(design)
    and fills_in(design, recorded)
    and translation.is_between(origin, design)
  require not meaning.has_outdated_answer(origin, recorded, design)

  claim if translation.evidence_with(recorded, heard, design) returns known {
    rubric.pins_down(known, recorded)
  }
}

pub proof fn evidence_is_about_the_redesign(
  translation: Translation,
  origin: Origin,
  recorded: Answers,
  heard: Heard,
  redesign: Design,
) {
  require translation.is_between(origin, redesign)
  claim if translation.evidence_with(recorded, heard, redesign) returns known {
    is_about(redesign, known)
  }
}

pub proof fn ends_could_have_been(
  translation: Translation,
  origin: Origin,
  recorded: Answers,
  heard: Heard,
  redesign: Design,
  end: Answers,
) {
  require is_usable(origin.design) and fills_in(origin.design, recorded)
  require is_usable(redesign) and translation.is_between(origin, redesign)
  claim if translation.evidence_with(recorded, heard, redesign) returns known
      and is_an_end(redesign, known, end) {
    could_have_given(origin, recorded, heard, redesign, end)
  }

  claim if translation.evidence_with(recorded, heard, redesign) returns known
      and is_a_wide_end(redesign, known, end) {
    could_roughly_have_given(origin, recorded, heard, redesign, end)
  }

  if translation.evidence_with(recorded, heard, redesign) returns known {
    prove every at, section in redesign.sections {
      every i, item in section.items {
        if known[at][i].is_widened(levels_for(redesign, item)) {
          not heard.has(item.id) and meaning.may_count_as_new(origin, recorded, redesign, item)
        }
      }
    } by {
      only_middle_levels_are_widened(translation.sources[at][i], origin, recorded, redesign, item)
    }
  }
}

proof fn only_middle_levels_are_widened(
  source: Source,
  origin: Origin,
  recorded: Answers,
  redesign: Design,
  item: Item,
) {
  require is_usable(origin.design)
    and fills_in(origin.design, recorded)
    and source.is_for(origin, redesign, item)
  claim if source.evidence(recorded) returns known
      and known.is_widened(levels_for(redesign, item)) {
    meaning.may_count_as_new(origin, recorded, redesign, item)
  }
}
