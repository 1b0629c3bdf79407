// The answers that a call could have had for an item of a redesign. Follow-ups take these as they
// are. A range only needs the lowest and the highest, though a conversion may skip those between.
part of rescoring

data Possible { levels: LevelSet, not_applicable: Bool }

spec fn Possible.has(self, answer: Answer) -> Bool {
  match answer {
    :level(level) => @levels[level]
    :not_applicable => @not_applicable
  }
}

// An item that's new could have any answer.
fn offered(redesign: Design, item: Item) -> Possible {
  claim every answer: Answer { result.has(answer) == is_offered(redesign, item, answer) }

  Possible { levels: all_levels(redesign.scale_of(item)), not_applicable: item.may_not_apply }
}

// An item of the redesign that a past version has too.
data Kept {
  old_item: read Item,
  old_scale: read Scale,
  outdated: [Bool],  // by old level
  item: read Item,
  scale: read Scale,
  reading: Reading,
}

spec fn Kept.is_for(self, origin: Origin, redesign: Design) -> Bool {
  identical(meaning.scale_for(origin.design, @old_item), some(@old_scale))
    and identical(meaning.scale_for(redesign, @item), some(@scale))
    and @reading.is_between(@old_scale, @scale)
    and @outdated.size == @old_scale.levels.size
    and every level, found in @outdated {
      found == meaning.is_outdated(origin, @old_item, level, redesign)
    }
}

// `place` is the item's section and position in the past version.
fn Kept.new(past: PastVersion, place: (Int, Int), redesign: Design, item: Item) -> Kept {
  claim identical(result.old_item, past.design.sections[place.0].items[place.1])
  claim identical(result.item, item)
  claim every origin: Origin {
    if past.is_for(origin, redesign) { result.is_for(origin, redesign) }
  }

  (section, position) = place
  old_item = past.design.sections[section].items[position]
  (was, now) = (past.design.find_scale(old_item), redesign.find_scale(item))
  Kept {
    old_item,
    old_scale: past.design.scales[was],
    outdated: past.outdated[section][position],
    item,
    scale: redesign.scales[now],
    reading: conversions.reading(past.senses[was], past.drafted[now], redesign.scales[now]),
  }
}

// What the recorded answer could be on the redesign. Both ranges and choices come from this.
fn Kept.possible(self, recorded: Answer) -> Possible {
  claim every origin: Origin, redesign: Design, answer: Answer {
    if @is_for(origin, redesign) {
      result.has(answer) == could_be(origin, @old_item, recorded, redesign, @item, answer)
    }
  }

  match recorded {
    :level(level) => Possible {
      levels: if @outdated[level] {
        all_levels(@scale)
      } else {
        @reading.levels(@old_scale, level, @scale)
      },
      // If the old form had no way to say "n/a", the item may not have applied.
      not_applicable: @item.may_not_apply and not @old_item.may_not_apply,
    }
    :not_applicable if @item.may_not_apply => Possible { levels: no_levels, not_applicable: true }
    :not_applicable => Possible { levels: all_levels(@scale), not_applicable: false }
  }
}

spec fn could_be(
  origin: Origin,
  old_item: Item,
  recorded: Answer,
  redesign: Design,
  item: Item,
  answer: Answer,
) -> Bool {
  is_offered(redesign, item, answer)
    and meaning.could_become(origin, old_item, recorded, redesign, item, answer)
}

// From the lowest possible level to the highest.
fn Possible.span(self) -> Evidence {
  claim result.allows(:not_applicable) == @not_applicable
  claim every level: Level {
    if @has(:level(level)) { result.allows(:level(level)) }
  }

  claim if result is :between(low, high) | :between_or_not_applicable(low, high) {
    @has(:level(low)) and @has(:level(high))
  }

  match (@levels.find(true), @levels.find_last_where(is_possible => is_possible), @not_applicable) {
    (some(low), some(high), false) => :between(low, high)
    (some(low), some(high), true) => :between_or_not_applicable(low, high)
    (_, _, true) => :did_not_apply
    else => panic("a conversion lists a level")
  }
}

// The levels come first, from worst to best, and then "n/a".
fn Possible.list(self) -> List<Answer> {
  claim every answer: Answer { result.has(answer) == @has(answer) }

  var answers = List<Answer>()
  for at, is_possible in @levels {
    if is_possible { answers.push(:level(at)) }
  }

  if @not_applicable { answers.push(:not_applicable) }
  answers
}

// There's just one if the review settles the item.
pub fn choices(past: PastVersion, recorded: Answers, redesign: Design, item: Item) -> List<Answer> {
  claim every origin: Origin {
    if past.is_for(origin, redesign) { are_choices(result, origin, recorded, redesign, item) }
  }

  (section, position) = past.design.find_place(item.id) else return offered(redesign, item).list()
  Kept(past, (section, position), redesign, item).possible(recorded[section][position]).list()
}

// Whether these are just the answers that the redesign offers and the review allows.
pub spec fn are_choices(
  listed: [Answer],
  origin: Origin,
  recorded: Answers,
  redesign: Design,
  item: Item,
) -> Bool {
  if is_usable(origin.design) and fills_in(origin.design, recorded) {
    every answer: Answer {
      listed.has(answer)
        == (meaning.is_offered(redesign, item, answer)
          and meaning.agrees_with(origin, recorded, redesign, item, answer))
    }
  }
}
