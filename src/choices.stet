// The answers that a call could have had on a redesign. A range only needs the lowest and the
// highest of them, but a conversion may skip the levels between.
part of rescoring

// The levels come first, from worst to best, and then "n/a". There's just one if the review settles
// the item.
pub fn choices(past: PastVersion, recorded: Answers, redesign: Design, item: Item) -> List<Answer> {
  claim every origin: Origin {
    if past.is_for(origin, redesign) { are_choices(result, origin, recorded, redesign, item) }
  }

  version = past.design
  scale = redesign.scale_of(item)
  (section, position) = version.find_place(item.id) else return offered(scale, item)
  old_item = version.sections[section].items[position]
  proof if is_usable(version) and fills_in(version, recorded) {
    only_its_namesake_matters(version, recorded, redesign, item, section, position)
  }

  :level(old_level) = recorded[section][position] else {
    return if item.may_not_apply { [:not_applicable] } else { offered(scale, item) }
  }

  var possible = if past.outdated[section][position][old_level] {
    every_level(scale)
  } else {
    converted(version.scale_of(old_item), old_level, scale)
  }

  if item.may_not_apply and not old_item.may_not_apply { possible.push(:not_applicable) }
  possible
}

// Whether these are just the answers that the redesign offers and the review allows.
pub spec fn are_choices(
  listed: [Answer],
  origin: Origin,
  recorded: Answers,
  redesign: Design,
  item: Item,
) -> Bool {
  if is_usable(origin.design) and fills_in(origin.design, recorded) {
    every answer: Answer {
      listed.has(answer)
        == (meaning.is_offered(redesign, item, answer)
          and meaning.agrees_with(origin, recorded, redesign, item, answer))
    }
  }
}

fn offered(scale: Scale, item: Item) -> List<Answer> {
  var answers = every_level(scale)
  if item.may_not_apply { answers.push(:not_applicable) }
  answers
}

fn every_level(scale: Scale) -> List<Answer> {
  claim not result.has(:not_applicable)
  claim every level: Level { result.has(:level(level)) == (level < scale.levels.size) }

  List.filled_by(scale.levels.size, at => :level(at))
}

fn converted(from: Scale, old_level: Level, to: Scale) -> List<Answer> {
  claim if old_level < from.levels.size {
    not result.has(:not_applicable) and every level: Level {
      result.has(:level(level))
        == could_convert(from.levels, from.converts, old_level, to.levels, to.converts, level)
    }
  }

  if keeps_its_meaning(from, to) { return [:level(old_level)] }
  found = to.find_conversion(from.names()) else return every_level(to)
  names = to.converts[found][from.levels[old_level].name]
  every_level(to).filter(answer => answer is :level(at) and names.has(to.levels[at].name))
}

proof fn only_its_namesake_matters(
  version: Design,
  recorded: Answers,
  redesign: Design,
  item: Item,
  at: Int,
  i: Int,
) {
  require is_usable(version) and fills_in(version, recorded) and is_at(version, item.id, at, i)
  claim every origin: Origin, answer: Answer {
    if identical(origin.design, version) {
      meaning.agrees_with(origin, recorded, redesign, item, answer) == meaning.could_become(
        origin,
        version.sections[at].items[i],
        recorded[at][i],
        redesign,
        item,
        answer,
      )
    }
  }
}
