// What's true of two senses is true of the scales that they came from.
part of conversions

pub proof fn equal_senses_match(a: Sense, first: Scale, b: Sense, second: Scale) {
  require a.is_of(first) and b.is_of(second)
  claim (a == b) == meaning.scales_match(first, second)
}

proof fn senses_stand_as_scales_do(own: Sense, from: Scale, sense: Sense, to: Scale) {
  require own.is_of(from) and sense.is_of(to)
  claim sense.lets_stand(own)
    == meaning.answer_stands(from.levels, from.converts, to.levels, to.converts)

  equal_senses_match(own, from, sense, to)
}

pub proof fn senses_change_as_scales_do(
  own: Sense,
  from: Scale,
  level: Int,
  sense: Sense,
  to: Scale,
) {
  require own.is_of(from) and sense.is_of(to)
  claim sense.changes(own, level) == meaning.changes_meaning(from, level, to)

  spec keeps_names = from.levels.size == to.levels.size
    and meaning.has_names_of(from.levels, to.levels)
    and meaning.has_names_of(to.levels, from.levels)
  prove if sense.rereads(own) { keeps_names }
  if keeps_names and 0 <= level < from.levels.size {
    same_names_find_the_same_conversion(from, to)
    equal_senses_match(own, from, sense, to)
    prove sense.rereads(own)
      == not meaning.answer_stands(from.levels, from.converts, to.levels, to.converts)
    prove sense.moves(own.names[level]) == any other in to.levels {
      other.name != from.levels[level].name
        and if meaning.own_conversion(to) is some(conversion) {
          meaning.leads_to(conversion, from.levels[level], other)
        }
    }
  }
}

pub proof fn same_names_find_the_same_conversion(from: Scale, to: Scale) {
  require from.levels.size == to.levels.size
  require meaning.has_names_of(from.levels, to.levels)
    and meaning.has_names_of(to.levels, from.levels)
  claim to.converts.find_where(each => meaning.is_conversion_from(each, from.levels))
    == to.converts.find_where(each => meaning.is_conversion_from(each, to.levels))
}
