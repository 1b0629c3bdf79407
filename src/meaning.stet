// What a form and its answers mean, going by what people wrote. Only claims use this, and it
// mustn't call the code that they're about.
import ./design { Conversion, Design, Item, Scale, ScaleLevel, Section, not_applicable }
import ./rubric { Answer, Answers, Heard, Level }
import ./scoring { Line, Mark, MarkedSection, Scorecard, SectionCard, Sheet }

// The levels of an item's scale, which are empty if the form lacks that scale.
pub spec fn levels_for(design: Design, item: Item) -> [ScaleLevel] {
  at = design.scales.find_where(scale => scale.id == item.scale) else return []
  design.scales[at].levels
}

// What the other claims need of a form. `Design.check` asks for more than this.
pub spec fn is_usable(design: Design) -> Bool {
  has_unique_ids(design)
    and (every scale in design.scales { is_usable_scale(scale.levels) })
    and (every section in design.sections {
      every item in section.items { is_usable_item(item, levels_for(design, item)) }
    })
}

pub spec fn is_at(design: Design, id: Str, at: Int, position: Int) -> Bool {
  design.sections.get(at) is some(section)
    and section.items.get(position) is some(item)
    and item.id == id
}

pub spec fn has_unique_ids(design: Design) -> Bool {
  every at, section in design.sections {
    every i, item in section.items { is_new_at(design, item.id, at, i) }
  }
}

// Whether no item before this place has the id.
pub spec fn is_new_at(design: Design, id: Str, at: Int, position: Int) -> Bool {
  every earlier, section in design.sections {
    every i, item in section.items {
      item.id != id or earlier > at or (earlier == at and i >= position)
    }
  }
}

// A name stands for one level, and never for "doesn't apply". Credits rise from none to all.
pub spec fn is_usable_scale(levels: [ScaleLevel]) -> Bool {
  levels.size >= 2
    and levels[0].credit == 0
    and levels[levels.size - 1].credit == 100
    and (every at in 1..levels.size { levels[at - 1].credit <= levels[at].credit })
    and every at in 0..levels.size {
      levels[at].name != not_applicable and every i in 0..at { levels[i].name != levels[at].name }
    }
}

// A form's other lists are limited by their types, so this bounds a trial's work on each item.
pub spec fn has_short_conversions(scale: Scale) -> Bool {
  every conversion in scale.converts {
    conversion.size <= 21 and every _, names in conversion { names.size <= scale.levels.size }
  }
}

pub spec fn is_usable_item(item: Item, levels: [ScaleLevel]) -> Bool {
  levels.size > 0
    and (item.bonus == 0 or (item.weight == 0 and not item.critical))
    and if item.passes_at is some(name) {
      item.critical and any at in 1..levels.size { levels[at].name == name }
    }
}

// Whether `name` is how a person would write this answer.
pub spec fn is_called(design: Design, item: Item, answer: Answer, name: Str) -> Bool {
  levels = levels_for(design, item)
  match answer {
    :level(level) => level < levels.size and levels[level].name == name
    :not_applicable => name == not_applicable
  }
}

// Whether the form offers this answer.
pub spec fn is_offered(design: Design, item: Item, answer: Answer) -> Bool {
  match answer {
    :level(level) => level < levels_for(design, item).size
    :not_applicable => item.may_not_apply
  }
}

// Whether each item has one answer, which the form offers.
pub spec fn fills_in(design: Design, given: Answers) -> Bool {
  given.size == design.sections.size and every at in 0..given.size {
    given[at].size == design.sections[at].items.size and every i in 0..given[at].size {
      is_offered(design, design.sections[at].items[i], given[at][i])
    }
  }
}

// Whether each item has the answer that was written beside its id.
pub spec fn is_written_as(design: Design, given: Answers, written: Map<Text, Text>) -> Bool {
  fills_in(design, given) and every at, section in design.sections {
    every i, item in section.items {
      written.get(item.id) is some(name) and is_called(design, item, given[at][i], name)
    }
  }
}

// Whether what was written answers this item, in a way that the form offers.
pub spec fn answers_item(design: Design, item: Item, written: Map<Text, Text>) -> Bool {
  name = written.get(item.id) else return false
  if name == not_applicable { return item.may_not_apply }
  any level in levels_for(design, item) { level.name == name }
}

pub spec fn has_item(design: Design, id: Str) -> Bool {
  any section in design.sections {
    any item in section.items { item.id == id }
  }
}

// Whether what was written answers every item, and nothing else.
pub spec fn answers_form(design: Design, written: Map<Text, Text>) -> Bool {
  (every id, _ in written { has_item(design, id) }) and every section in design.sections {
    every item in section.items { answers_item(design, item, written) }
  }
}

// "n/a" is no worse than the worst level, and no better than the best.
pub spec fn is_no_worse(design: Design, item: Item, before: Answer, after: Answer) -> Bool {
  match (before, after) {
    (:level(from), :level(to)) => from <= to
    (:level(from), :not_applicable) => from == 0
    (:not_applicable, :level(to)) => to == levels_for(design, item).size - 1
    (:not_applicable, :not_applicable) => true
  }
}

// The percentage of an item's weight or bonus that an answer earns.
pub spec fn credit_for(design: Design, item: Item, answer: Answer) -> Int {
  :level(level) = answer else return 0
  levels_for(design, item).get(level)?.credit else 0
}

// An item's weight on this call, which is none if it doesn't apply.
pub spec fn weight_for(item: Item, answer: Answer) -> Int {
  if answer is :not_applicable { 0 } else { item.weight }
}

// A critical item is failed below the level that it names, or else below full credit.
pub spec fn is_below_pass(item: Item, levels: [ScaleLevel], level: Int) -> Bool {
  item.critical and 0 <= level < levels.size and match item.passes_at {
    some(name) => any above in level + 1..levels.size { levels[above].name == name }
    none => levels[level].credit < 100
  }
}

pub spec fn is_fatal(design: Design, item: Item, answer: Answer) -> Bool {
  answer is :level(level) and is_below_pass(item, levels_for(design, item), level)
}

pub spec fn is_miss(design: Design, item: Item, answer: Answer) -> Bool {
  is_fatal(design, item, answer)
    or (weight_for(item, answer) > 0 and credit_for(design, item, answer) < 100)
}

pub spec fn is_failed(design: Design, section: Section, given: [Answer]) -> Bool {
  any i in 0..min(section.items.size, given.size) { is_fatal(design, section.items[i], given[i]) }
}

// A section counts toward the score if it's failed, or if something in it that has a weight
// applies.
pub spec fn counts(design: Design, section: Section, given: [Answer]) -> Bool {
  is_failed(design, section, given) or any i in 0..min(section.items.size, given.size) {
    weight_for(section.items[i], given[i]) > 0
  }
}

pub spec fn is_scored(design: Design, given: Answers) -> Bool {
  any at in 0..min(design.sections.size, given.size) {
    counts(design, design.sections[at], given[at])
  }
}

// A score is in hundredths, and a cap is in whole points.
pub spec fn is_over_cap(design: Design, score: Int) -> Bool {
  design.cap is some(cap) and score > 100 * cap
}

pub spec fn is_at_cap(design: Design, score: Int) -> Bool {
  design.cap is some(cap) and score == 100 * cap
}

// In hundredths: 100 points and every bonus, or the cap if that's less.
pub spec fn perfect_score(design: Design) -> Int {
  all = 100_00 + design.sections.sum(section => section.items.sum(item => 100 * item.bonus))
  if design.cap is some(cap) { min(all, 100 * cap) } else { all }
}

pub spec fn is_mark_for(mark: Mark, design: Design, item: Item, answer: Answer) -> Bool {
  credit = credit_for(design, item, answer)
  mark.earned == weight_for(item, answer) * credit
    and mark.lost == weight_for(item, answer) * (100 - credit)
    and mark.bonus == item.bonus * credit
    and mark.fails_section == is_fatal(design, item, answer)
}

pub spec fn are_marks_for(
  marked: MarkedSection,
  design: Design,
  section: Section,
  given: [Answer],
) -> Bool {
  marked.weight == section.weight
    and marked.marks.size == section.items.size == given.size
    and every i in 0..given.size {
      is_mark_for(marked.marks[i], design, section.items[i], given[i])
    }
}

pub spec fn is_sheet_for(sheet: Sheet, design: Design, given: Answers) -> Bool {
  sheet.sections.size == design.sections.size == given.size and every at in 0..given.size {
    are_marks_for(sheet.sections[at], design, design.sections[at], given[at])
  }
}

pub spec fn are_lines_for(
  card: SectionCard,
  design: Design,
  section: Section,
  given: [Answer],
  at_cap: Bool,
) -> Bool {
  failed = is_failed(design, section, given)
  (card.outcome is :failed) == failed
    and (card.outcome is :not_applicable) == not counts(design, section, given)
    and card.lines.size == section.items.size == given.size
    and every i in 0..given.size {
      is_line_for(card.lines[i], design, section.items[i], given[i], failed, at_cap)
    }
}

// Only a miss is called one, or costs anything. A failed section has no bonuses, and only a
// score that's at its cap may show less of one than was earned.
pub spec fn is_line_for(
  line: Line,
  design: Design,
  item: Item,
  answer: Answer,
  failed: Bool,
  at_cap: Bool,
) -> Bool {
  earned = if failed { 0 } else { item.bonus * credit_for(design, item, answer) }
  line.is_miss == is_miss(design, item, answer)
    and (line.is_miss or line.deduction == 0)
    and line.fails_section == is_fatal(design, item, answer)
    and (line.bonus == earned or (at_cap and line.bonus < earned))
}

pub spec fn is_card_for(card: Scorecard, design: Design, given: Answers) -> Bool {
  at_cap = is_at_cap(design, card.score)
  not is_over_cap(design, card.score)
    and card.sections.size == design.sections.size == given.size
    and every at in 0..given.size {
      are_lines_for(card.sections[at], design, design.sections[at], given[at], at_cap)
    }
}

// Whether `hundredths` is this part of 100 points, rounded up or down.
pub spec fn is_rounded(hundredths: Int, part: Int, whole: Int) -> Bool {
  (hundredths - 1) * whole < 100_00 * part < (hundredths + 1) * whole
}

// The same, but it may be a millionth of a hundredth lower, since a section's loss is cut off at
// ten places.
pub spec fn is_near(hundredths: Int, part: Int, whole: Int) -> Bool {
  (hundredths - 1) * whole < 100_00 * part
    and 1_000_000 * (100_00 * part - (hundredths + 1) * whole) < whole
}

// The sections that count share 100 points by their weights, and this is the total of those.
pub spec fn weight_in_play(design: Design, given: Answers) -> Int {
  range_list(0, min(design.sections.size, given.size)).sum(at => {
    if counts(design, design.sections[at], given[at]) { design.sections[at].weight } else { 0 }
  })
}

// These two are in hundredths of an item's weight.
pub spec fn weight_earned(design: Design, section: Section, given: [Answer]) -> Int {
  range_list(0, min(section.items.size, given.size)).sum(i => {
    weight_for(section.items[i], given[i]) * credit_for(design, section.items[i], given[i])
  })
}

pub spec fn weight_missed(design: Design, section: Section, given: [Answer]) -> Int {
  range_list(0, min(section.items.size, given.size)).sum(i => {
    weight_for(section.items[i], given[i]) * (100 - credit_for(design, section.items[i], given[i]))
  })
}

// A failed section costs all that it's worth. Any other costs the part of it that was missed.
pub spec fn is_cost_of(
  deducted: Int,
  design: Design,
  section: Section,
  given: [Answer],
  in_play: Int,
) -> Bool {
  if not counts(design, section, given) { return deducted == 0 }
  if is_failed(design, section, given) { return is_rounded(deducted, section.weight, in_play) }
  missed = weight_missed(design, section, given)
  is_near(
    deducted,
    section.weight * missed,
    in_play * (weight_earned(design, section, given) + missed),
  )
}

pub spec fn conversions_for(design: Design, item: Item) -> [Conversion] {
  at = design.scales.find_where(scale => scale.id == item.scale) else return []
  design.scales[at].converts
}

pub spec fn have_same_names(a: [ScaleLevel], b: [ScaleLevel]) -> Bool {
  a.size == b.size and every at in 0..a.size { a[at].name == b[at].name }
}

pub spec fn is_conversion_from(conversion: Conversion, levels: [ScaleLevel]) -> Bool {
  conversion.size == levels.size and every level in levels { conversion.has(level.name) }
}

pub spec fn leads_to(conversion: Conversion, from: ScaleLevel, to: ScaleLevel) -> Bool {
  conversion.get(from.name) is some(names) and names.has(to.name)
}

// Whether a scale has a conversion from its own levels, which gives each the same ones as `other`.
pub spec fn already_converts(
  levels: [ScaleLevel],
  conversions: [Conversion],
  other: Conversion,
) -> Bool {
  at = conversions.find_where(each => is_conversion_from(each, levels)) else return false
  every from in levels {
    every to in levels {
      leads_to(conversions[at], from, to) == leads_to(other, from, to)
    }
  }
}

// Whether an answer on one scale stands on another. That takes the same names, and no conversion
// for them that the old scale didn't have.
pub spec fn answer_stands(
  old_levels: [ScaleLevel],
  old_conversions: [Conversion],
  levels: [ScaleLevel],
  conversions: [Conversion],
) -> Bool {
  if not have_same_names(old_levels, levels) { return false }
  at = conversions.find_where(each => is_conversion_from(each, old_levels)) else return true
  already_converts(old_levels, old_conversions, conversions[at])
}

// Whether a call that was at `old_level` of one scale could be at `level` of another. It could be
// at any, unless its answer stands or the new scale has a conversion from the old.
pub spec fn could_convert(
  old_levels: [ScaleLevel],
  old_conversions: [Conversion],
  old_level: Int,
  levels: [ScaleLevel],
  conversions: [Conversion],
  level: Int,
) -> Bool {
  if not (0 <= old_level < old_levels.size and 0 <= level < levels.size) { return false }
  if answer_stands(old_levels, old_conversions, levels, conversions) { return level == old_level }
  at = conversions.find_where(each => is_conversion_from(each, old_levels)) else return true
  leads_to(conversions[at], old_levels[old_level], levels[level])
}

// The version that a review was made on, and those that have been adopted since, oldest first.
pub spec data Origin { design: Design, later: List<Design> }

pub spec fn scale_for(design: Design, item: Item) -> Scale? {
  design.scales[try design.scales.find_where(scale => scale.id == item.scale)]
}

// This is none if the form lacks the item.
pub spec fn scale_in(design: Design, id: Str) -> Scale? {
  items = design.sections.flat_map(section => section.items)
  scale_for(design, try items.last_where(item => item.id == id))
}

// A scale's conversion for its own level names.
pub spec fn own_conversion(scale: Scale) -> Conversion? {
  scale.converts[try scale.converts.find_where(each => is_conversion_from(each, scale.levels))]
}

pub spec fn has_names_of(a: [ScaleLevel], b: [ScaleLevel]) -> Bool {
  every wanted in b {
    any level in a { level.name == wanted.name }
  }
}

// Whether `to` has the same level names, in any order, and lets this one be another.
pub spec fn changes_meaning(from: Scale, old_level: Int, to: Scale) -> Bool {
  opaque
  from.levels.size == to.levels.size
    and has_names_of(from.levels, to.levels)
    and has_names_of(to.levels, from.levels)
    and any at, level in to.levels {
      could_convert(from.levels, from.converts, old_level, to.levels, to.converts, at)
        and level.name != from.levels[old_level].name
    }
}

// The same names in the same order, and the same conversion for those names, or none in either.
pub spec fn scales_match(a: Scale, b: Scale) -> Bool {
  opaque
  have_same_names(a.levels, b.levels) and match own_conversion(b) {
    some(conversion) => already_converts(a.levels, a.converts, conversion)
    none => own_conversion(a) is none
  }
}

// Whether the first version that changed what this answer means fails to match the redesign, or any
// version since that has the item.
pub spec fn is_outdated(origin: Origin, item: Item, level: Int, redesign: Design) -> Bool {
  opaque

  claim if result { origin.later.size > 0 }

  own = scale_for(origin.design, item) else return false
  drafted = scale_in(redesign, item.id) else return false
  first = origin.later.find_where(design => {
    scale_in(design, item.id) is some(scale) and changes_meaning(own, level, scale)
  }) else return false

  changed = scale_in(origin.later[first], item.id) else return false
  not scales_match(changed, drafted) or any at, design in origin.later {
    at > first and scale_in(design, item.id) is some(scale) and not scales_match(changed, scale)
  }
}

pub spec fn has_outdated_answer(origin: Origin, recorded: Answers, redesign: Design) -> Bool {
  any at, section in origin.design.sections {
    any i, item in section.items {
      recorded.get(at)?.get(i) is some(:level(level)) and is_outdated(origin, item, level, redesign)
    }
  }
}

// Whether a call that got `recorded` for an old item could get `answer` for the same item of a
// redesign. One that didn't apply still doesn't, if that's still allowed. One that got a level is
// only known to have applied if the old form would have taken "n/a", and could be any level if
// it's outdated.
pub spec fn could_become(
  origin: Origin,
  old_item: Item,
  recorded: Answer,
  redesign: Design,
  item: Item,
  answer: Answer,
) -> Bool {
  match (recorded, answer) {
    (:not_applicable, _) => answer is :not_applicable or not item.may_not_apply
    (:level(_), :not_applicable) => item.may_not_apply and not old_item.may_not_apply
    (:level(old_level), :level(level)) => is_outdated(origin, old_item, old_level, redesign)
      or could_convert(
        levels_for(origin.design, old_item),
        conversions_for(origin.design, old_item),
        old_level,
        levels_for(redesign, item),
        conversions_for(redesign, item),
        level,
      )
  }
}

// Whether `answer` agrees with the old review's for the same id. Any answer does, if it has none.
pub spec fn agrees_with(
  origin: Origin,
  recorded: Answers,
  redesign: Design,
  item: Item,
  answer: Answer,
) -> Bool {
  fills_in(origin.design, recorded) and every at, section in origin.design.sections {
    every i, old_item in section.items {
      old_item.id != item.id
        or could_become(origin, old_item, recorded[at][i], redesign, item, answer)
    }
  }
}

// Whether a lead who gave `recorded` on one form could have given `actual` on its redesign. What a
// follow-up heard is taken exactly as it was given.
pub spec fn could_have_given(
  origin: Origin,
  recorded: Answers,
  heard: Heard,
  redesign: Design,
  actual: Answers,
) -> Bool {
  fills_in(redesign, actual) and every at, section in redesign.sections {
    every i, item in section.items {
      match heard.get(item.id) {
        some(answer) => actual[at][i] == answer
        none => agrees_with(origin, recorded, redesign, item, actual[at][i])
      }
    }
  }
}

// Whether an item could be "n/a", and could also be at a middle level. A range may treat it as new.
pub spec fn may_count_as_new(
  origin: Origin,
  recorded: Answers,
  redesign: Design,
  item: Item,
) -> Bool {
  item.may_not_apply
    and agrees_with(origin, recorded, redesign, item, :not_applicable)
    and any level: Level {
      0 < level < levels_for(redesign, item).size - 1
        and agrees_with(origin, recorded, redesign, item, :level(level))
    }
}

// The same as `could_have_given`, but those items may have any answer until they're heard.
pub spec fn could_roughly_have_given(
  origin: Origin,
  recorded: Answers,
  heard: Heard,
  redesign: Design,
  actual: Answers,
) -> Bool {
  fills_in(redesign, actual) and every at, section in redesign.sections {
    every i, item in section.items {
      match heard.get(item.id) {
        some(answer) => actual[at][i] == answer
        none => agrees_with(origin, recorded, redesign, item, actual[at][i])
          or may_count_as_new(origin, recorded, redesign, item)
      }
    }
  }
}

pub spec fn could_be_scored(
  origin: Origin,
  recorded: Answers,
  heard: Heard,
  redesign: Design,
) -> Bool {
  any actual: Answers {
    could_have_given(origin, recorded, heard, redesign, actual) and is_scored(redesign, actual)
  }
}

pub spec fn could_go_unscored(
  origin: Origin,
  recorded: Answers,
  heard: Heard,
  redesign: Design,
) -> Bool {
  any actual: Answers {
    could_have_given(origin, recorded, heard, redesign, actual) and not is_scored(redesign, actual)
  }
}
