// The lemmas behind history.stet's claims.
part of history

spec fn is_sense_in(sense: Frozen<Sense>?, design: Design, id: Str) -> Bool {
  match scale_in(design, id) {
    some(scale) => sense is some(found) and found.is_of(scale)
    none => sense is none
  }
}

spec fn items_in(sections: [Section]) -> [Item] { sections.flat_map(section => section.items) }

// Whether just these items have a sense, which is that of their scale.
spec fn are_by_item(
  senses: Map<Text, Frozen<Sense>>,
  items: [Item],
  design: Design,
  by_scale: Senses,
) -> Bool {
  every id: Text {
    match items.last_where(each => each.id == id) {
      some(found) => design.scales.find_where(scale => scale.id == found.scale) is some(i)
        and senses.get(id) == by_scale.get(i)
      none => not senses.has(id)
    }
  }
}

// Whether the version of this age has the item, and it or a newer one doesn't match the redesign.
spec fn was_replaced(by_age: [Frozen<Sense>?], age: Int, drafted: Frozen<Sense>) -> Bool {
  0 <= age < by_age.size
    and by_age[age] is not none
    and any newer in 0..=age { by_age[newer] is some(sense) and sense != drafted }
}

spec fn Timeline.outdates(self, own: Sense, level: Int, count: Int) -> Bool {
  any age, each in @by_age {
    age < count
      and was_replaced(@by_age, age, @drafted)
      and each is some(sense)
      and sense.changes(own, level)
  }
}

// Whether it's for this redesign, and goes back at least as far as the review's version.
spec fn History.has_read(self, origin: Origin, redesign: Design) -> Bool {
  (every id: Text { is_sense_in(@timelines.get(id)?.drafted, redesign, id) })
    and every id, timeline in @timelines {
      origin.later.size <= timeline.by_age.size and every at, design in origin.later {
        is_sense_in(timeline.by_age[origin.later.size - 1 - at], design, id)
      }
    }
}

// Some version that changed the answer has been replaced, just when the first that did has.
proof fn timeline_follows_the_rule(
  timeline: Timeline,
  own: Sense,
  scale: Scale,
  drafted: Scale,
  origin: Origin,
  item: Item,
  level: Int,
  redesign: Design,
) {
  require identical(meaning.scale_for(origin.design, item), some(scale)) and own.is_of(scale)
  require identical(scale_in(redesign, item.id), some(drafted)) and timeline.drafted.is_of(drafted)
  require origin.later.size <= timeline.by_age.size
  require every at, design in origin.later {
    is_sense_in(timeline.by_age[origin.later.size - 1 - at], design, item.id)
  }

  claim timeline.outdates(own, level, origin.later.size)
    == is_outdated(origin, item, level, redesign)

  spec count = origin.later.size
  prove every at, design in origin.later {
    if scale_in(design, item.id) is some(to) and timeline.by_age[count - 1 - at] is some(sense) {
      sense.changes(own, level) == meaning.changes_meaning(scale, level, to)
    }
  } by {
    if scale_in(design, item.id) is some(to) and timeline.by_age[count - 1 - at] is some(sense) {
      conversions.senses_change_as_scales_do(own, scale, level, sense, to)
    }
  }

  spec first = origin.later.find_where(design => {
    scale_in(design, item.id) is some(to) and meaning.changes_meaning(scale, level, to)
  })

  if first is some(at)
      and scale_in(origin.later[at], item.id) is some(changed)
      and timeline.by_age[count - 1 - at] is some(sense) {
    conversions.equal_senses_match(sense, changed, timeline.drafted, drafted)
    prove every i, design in origin.later {
      if scale_in(design, item.id) is some(to) and timeline.by_age[count - 1 - i] is some(other) {
        (sense == other) == meaning.scales_match(changed, to)
      }
    } by {
      if scale_in(design, item.id) is some(to) and timeline.by_age[count - 1 - i] is some(other) {
        conversions.equal_senses_match(sense, changed, other, to)
      }
    }
  }
}

proof fn a_kept_answer_matches_each_change(
  origin: Origin,
  item: Item,
  level: Int,
  adopted: Int,
  redesign: Design,
) {
  require 0 <= adopted < origin.later.size and not is_outdated(origin, item, level, redesign)
  claim if meaning.scale_for(origin.design, item) is some(own)
      and scale_in(origin.later[adopted], item.id) is some(changed)
      and meaning.changes_meaning(own, level, changed)
      and scale_in(redesign, item.id) is some(drafted) {
    meaning.scales_match(changed, drafted)
  }

  if meaning.scale_for(origin.design, item) is some(own)
      and scale_in(origin.later[adopted], item.id) is some(changed)
      and scale_in(redesign, item.id) is some(drafted)
      and origin.later.find_where(design => {
        scale_in(design, item.id) is some(scale) and meaning.changes_meaning(own, level, scale)
      }) is some(first)
      and scale_in(origin.later[first], item.id) is some(earliest) {
    matching_is_transitive(earliest, changed, drafted)
  }
}

proof fn matching_is_transitive(first: Scale, a: Scale, b: Scale) {
  claim if meaning.scales_match(first, a) and meaning.scales_match(first, b) {
    meaning.scales_match(a, b)
  }
}

proof fn matching_scales_convert_alike(own: Scale, old_level: Int, a: Scale, b: Scale) {
  require meaning.changes_meaning(own, old_level, a) and meaning.scales_match(a, b)
  claim meaning.have_same_names(a.levels, b.levels)
  claim every level: Int {
    meaning.could_convert(own.levels, own.converts, old_level, a.levels, a.converts, level)
      == meaning.could_convert(own.levels, own.converts, old_level, b.levels, b.converts, level)
  }

  conversions.same_names_find_the_same_conversion(own, a)
  conversions.same_names_find_the_same_conversion(own, b)
}

proof fn an_item_has_its_own_scale(design: Design, at: Int, position: Int) {
  require meaning.has_unique_ids(design)
  require 0 <= at < design.sections.size and 0 <= position < design.sections[at].items.size

  spec item = design.sections[at].items[position]
  claim identical(scale_in(design, item.id), meaning.scale_for(design, item))
}
