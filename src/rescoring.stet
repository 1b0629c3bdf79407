// What an old review's answers say about a redesign's items.
import ./conversions { LevelSet, Reading, all_levels, no_levels }
import ./design { Design, Item, Scale }
import ./history { PastVersion }
import ./meaning {
  Origin, could_have_given, could_roughly_have_given, fills_in, has_item, is_at, is_offered,
  is_usable, is_usable_scale, levels_for,
}
import ./rubric {
  Answer, Answers, Evidence, Heard, Level, allows_all, is_a_wide_end, is_about, is_an_end,
}

part choices

// Where an old review has an item's answer, and what each answer means in the redesign.
data Asked { section: Int, position: Int, by_level: List<Evidence>, if_not_applicable: Evidence }

type Source = asked(Asked) | new(Evidence)

// A source for each item of the redesign.
pub type Translation { sources: List<List<Source>> }

pub spec fn Translation.is_between(self, origin: Origin, redesign: Design) -> Bool {
  @sources.size == redesign.sections.size and every at, section in redesign.sections {
    @sources[at].size == section.items.size
      and every i, item in section.items { @sources[at][i].is_for(origin, redesign, item) }
  }
}

spec fn Source.is_for(self, origin: Origin, redesign: Design, item: Item) -> Bool {
  match self {
    :asked(asked) => asked.is_for(origin, redesign, item)
    :new(known) => not has_item(origin.design, item.id) and is_any_answer(known, redesign, item)
  }
}

spec fn Asked.is_for(self, origin: Origin, redesign: Design, item: Item) -> Bool {
  section = origin.design.sections.get(@section) else return false
  old_item = section.items.get(@position) else return false
  old_item.id == item.id
    and covers(@if_not_applicable, origin, old_item, :not_applicable, redesign, item)
    and @by_level.size == levels_for(origin.design, old_item).size
    and every level: Level {
      if level < @by_level.size {
        covers(@by_level[level], origin, old_item, :level(level), redesign, item)
      }
    }
}

// Whether the evidence allows just the answers that the form offers.
spec fn is_any_answer(known: Evidence, design: Design, item: Item) -> Bool {
  top = levels_for(design, item).size - 1
  if item.may_not_apply {
    known is :between_or_not_applicable(0, high) and high == top
  } else {
    known is :between(0, high) and high == top
  }
}

// Whether the evidence runs from the lowest level that a recorded answer could be to the highest,
// and allows "n/a" just if it could be that.
spec fn covers(
  known: Evidence,
  origin: Origin,
  old_item: Item,
  recorded: Answer,
  redesign: Design,
  item: Item,
) -> Bool {
  known.allows(:not_applicable)
      == could_be(origin, old_item, recorded, redesign, item, :not_applicable)
    and (every level: Level {
      if could_be(origin, old_item, recorded, redesign, item, :level(level)) {
        known.allows(:level(level))
      }
    })
    and if known is :between(low, high) | :between_or_not_applicable(low, high) {
      could_be(origin, old_item, recorded, redesign, item, :level(low))
        and could_be(origin, old_item, recorded, redesign, item, :level(high))
    }
}

// Items are matched by id, wherever they've moved to.
pub fn Translation.new(past: PastVersion, redesign: Design) -> Translation {
  claim every origin: Origin {
    if is_usable(redesign) and past.is_for(origin, redesign) { result.is_between(origin, redesign) }
  }

  places = places_in(past.design)
  sources = redesign.sections.map(each => each.items.map(item => {
    place = places.get(item.id) else return Source.new(any_answer(redesign, item))
    Source.asked(Asked(past, place, redesign, item))
  }))

  Translation { sources }
}

fn any_answer(redesign: Design, item: Item) -> Evidence {
  claim if is_usable_scale(levels_for(redesign, item)) { is_any_answer(result, redesign, item) }

  offered(redesign, item).span()
}

fn Asked.new(past: PastVersion, place: (Int, Int), redesign: Design, item: Item) -> Asked {
  claim every origin: Origin {
    if past.is_for(origin, redesign) and is_at(past.design, item.id, place.0, place.1) {
      result.is_for(origin, redesign, item)
    }
  }

  kept = Kept(past, place, redesign, item)
  Asked {
    section: place.0,
    position: place.1,
    by_level: List.filled_by(kept.old_scale.levels.size, at => kept.possible(:level(at)).span()),
    if_not_applicable: kept.possible(:not_applicable).span(),
  }
}

// Each item's section, and its position there, by its id.
fn places_in(design: Design) -> Map<Text, (Int, Int)> {
  claim every id, place in result { is_at(design, id, place.0, place.1) }
  claim every section in design.sections {
    every item in section.items { result.has(item.id) }
  }

  var places = Map<Text, (Int, Int)>()
  for section, each in design.sections {
    for position, item in each.items { places[item.id] = (section, position) }
  }

  places
}

// `answers` has to be from a review on the old form.
pub fn Translation.evidence(self, answers: Answers) -> List<List<Evidence>> {
  @sources.map(section => section.map(source => source.evidence(answers)))
}

fn Source.evidence(self, answers: Answers) -> Evidence {
  match self {
    :new(known) => known
    :asked(asked) => match answers[asked.section][asked.position] {
      :level(level) => asked.by_level[level]
      :not_applicable => asked.if_not_applicable
    }
  }
}

// The same, once what the review's follow-ups heard is taken as recorded.
pub fn Translation.evidence_with(
  self,
  answers: Answers,
  heard: Heard,
  redesign: Design,
) -> List<List<Evidence>> {
  known = @evidence(answers)
  if heard.is_empty() { return known }
  List.filled_by(known.size, at => List.filled_by(known[at].size, i => {
    answer = heard.get(redesign.sections[at].items[i].id) else return known[at][i]
    known[at][i].narrowed_to(answer)
  }))
}

pub proof fn evidence_allows_what_could_have_been(
  translation: Translation,
  origin: Origin,
  recorded: Answers,
  heard: Heard,
  redesign: Design,
  actual: Answers,
) {
  require translation.is_between(origin, redesign)
    and could_have_given(origin, recorded, heard, redesign, actual)
  claim if translation.evidence_with(recorded, heard, redesign) returns known {
    allows_all(known, actual)
  }
}

pub proof fn hearing_more_narrows_the_evidence(
  translation: Translation,
  recorded: Answers,
  less: Heard,
  more: Heard,
  redesign: Design,
) {
  require every id, answer in less { more.get(id) == answer }
  claim if translation.evidence_with(recorded, more, redesign) returns narrow
      and translation.evidence_with(recorded, less, redesign) returns wide {
    rubric.narrows(narrow, wide)
  }
}

pub proof fn a_copy_knows_every_answer(
  translation: Translation,
  origin: Origin,
  recorded: Answers,
  heard: Heard,
) {
  spec design = origin.design

  require is_usable(design)
    and fills_in(design, recorded)
    and translation.is_between(origin, design)
  require not meaning.has_outdated_answer(origin, recorded, design)

  claim if translation.evidence_with(recorded, heard, design) returns known {
    rubric.pins_down(known, recorded)
  }
}

pub proof fn evidence_is_about_the_redesign(
  translation: Translation,
  origin: Origin,
  recorded: Answers,
  heard: Heard,
  redesign: Design,
) {
  require translation.is_between(origin, redesign)
  claim if translation.evidence_with(recorded, heard, redesign) returns known {
    is_about(redesign, known)
  }
}

pub proof fn ends_could_have_been(
  translation: Translation,
  origin: Origin,
  recorded: Answers,
  heard: Heard,
  redesign: Design,
  end: Answers,
) {
  require is_usable(origin.design) and fills_in(origin.design, recorded)
  require is_usable(redesign) and translation.is_between(origin, redesign)
  claim if translation.evidence_with(recorded, heard, redesign) returns known
      and is_an_end(redesign, known, end) {
    could_have_given(origin, recorded, heard, redesign, end)
  }

  claim if translation.evidence_with(recorded, heard, redesign) returns known
      and is_a_wide_end(redesign, known, end) {
    could_roughly_have_given(origin, recorded, heard, redesign, end)
  }

  if translation.evidence_with(recorded, heard, redesign) returns known {
    prove every at, section in redesign.sections {
      every i, item in section.items {
        if known[at][i].is_widened(levels_for(redesign, item)) {
          not heard.has(item.id) and meaning.may_count_as_new(origin, recorded, redesign, item)
        }
      }
    } by {
      only_middle_levels_are_widened(translation.sources[at][i], origin, recorded, redesign, item)
    }
  }
}

proof fn only_middle_levels_are_widened(
  source: Source,
  origin: Origin,
  recorded: Answers,
  redesign: Design,
  item: Item,
) {
  require is_usable(origin.design)
    and fills_in(origin.design, recorded)
    and source.is_for(origin, redesign, item)
  claim if source.evidence(recorded) returns known
      and known.is_widened(levels_for(redesign, item)) {
    meaning.may_count_as_new(origin, recorded, redesign, item)
  }
}
