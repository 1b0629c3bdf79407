// A review form as its designer writes it, and what makes one usable.
import json { Json }
import ./meaning

// How a review says that an item doesn't apply.
pub const not_applicable = "n/a"

pub type Name = Text where 1 <= it.size <= 40
pub type Title = Text where 1 <= it.size <= 200
pub type Question = Text where 1 <= it.size <= 500
pub type Percent = Int where 0 <= it <= 100
pub type Weight = Int where 0 <= it <= 1_000
pub type BonusPoints = Int where 0 <= it <= 100
pub type Cap = Int where 100 <= it <= 1_000

pub data Design {
  title: Title,
  cap: Cap? = none,  // The highest score, in whole points.
  scales: List<Scale> where 1 <= it.size <= 50,
  sections: List<Section> where 1 <= it.size <= 30,
}

pub Design is Json

// The levels go from worst to best.
pub data Scale {
  id: Name,
  levels: List<ScaleLevel> where 2 <= it.size <= 21,
  converts: List<Conversion> where it.size <= 20 = [],
}

// For each level of an older scale, the levels of this one that it could stand for.
pub type Conversion = Map<Text, List<Text>>

// `credit` is how much of an item's weight or bonus this answer earns.
pub data ScaleLevel { name: Name, credit: Percent }

pub data Section {
  title: Title,
  weight: Weight where it > 0,
  items: List<Item> where 1 <= it.size <= 50,
}

pub data Item {
  id: Name,
  text: Question,
  scale: Name,
  weight: Weight = 0,
  bonus: BonusPoints = 0,
  may_not_apply: Bool = false,
  critical: Bool = false,
  // The lowest level that passes a critical item. By default, that's the first with full credit.
  passes_at: Name? = none,
}

// What's wrong with a request, and the path of the field that's at fault.
pub data Flaw { field: Text, reason: Literal }

pub fn Scale.names(self) -> List<Text> { @levels.map(level => level.name) }

pub fn Scale.find_level(self, name: Str) -> Int? { @levels.find_where(level => level.name == name) }

// Finds the conversion from a scale that has exactly these levels.
pub fn Scale.find_conversion(self, names: [Text]) -> Int? {
  @converts.find_where(each => each.size == names.size and names.all(name => each.has(name)))
}

pub fn Design.scale_of(self, item: Item) -> read Scale {
  claim result.levels == meaning.levels_for(self, item)
  claim identical(result.converts[..], meaning.conversions_for(self, item))

  @scales[@find_scale(item)]
}

pub fn Design.find_scale(self, item: Item) -> Int {
  @scales.find_where(scale => scale.id == item.scale)
    else panic("a checked design has its items' scales")
}

// An item's section, and its position there.
pub fn Design.find_place(self, id: Str) -> (Int, Int)? {
  claim match result {
    some((at, position)) => meaning.is_at(self, id, at, position)
    none => not meaning.has_item(self, id)
  }

  for at, section in @sections {
    if section.items.find_where(item => item.id == id) is some(position) { return (at, position) }
  }

  none
}

pub fn Design.find_item(self, id: Str) -> read Item? {
  (at, position) = try @find_place(id)
  @sections[at].items[position]
}

// Fails with the first flaw that the types above can't rule out.
pub fn Design.check(self) {
  claim if succeeds { meaning.is_usable(self) }
  claim if succeeds {
    every scale in @scales { meaning.has_short_conversions(scale) }
  }

  var scale_ids = Set<Text>(), item_ids = Set<Text>()
  for at, scale in @scales {
    demand(not scale_ids.has(scale.id), "scales[{at}].id", "is already another scale's id")
    scale_ids.add(scale.id)
    scale.check("scales[{at}]")
    scale.check_conversions("scales[{at}]")
  }

  for at, section in @sections {
    invariant every done in 0..at { @are_new(done, @sections[done].items.size, item_ids) }

    for position, item in section.items {
      invariant every done in 0..at { @are_new(done, @sections[done].items.size, item_ids) }
      invariant @are_new(at, position, item_ids)

      path = "sections[{at}].items[{position}]"
      demand(not item_ids.has(item.id), "{path}.id", "is already another item's id")
      item_ids.add(item.id)
      scale = @scales.first_where(each => each.id == item.scale)
        else fail Flaw { field: "{path}.scale", reason: "isn't one of the form's scales" }
      item.check(scale, path)
    }

    has_weight = section.items.any(item => item.weight > 0)
    demand(has_weight, "sections[{at}].items", "must include one that has a weight")
  }
}

// Whether the first items of a section each have an id of their own, which has been seen.
spec fn Design.are_new(self, at: Int, count: Int, seen: Set<Text>) -> Bool {
  section = @sections.get(at) else return false
  every i, item in section.items {
    i >= count or (seen.has(item.id) and meaning.is_new_at(self, item.id, at, i))
  }
}

// If the worst level earned something, or the best didn't earn everything, an item that doesn't
// apply could cost more than a miss, or less than a perfect answer.
fn Scale.check(self, path: Str) {
  claim succeeds == meaning.is_usable_scale(@levels)

  for at, level in @levels {
    field = "{path}.levels[{at}]"
    demand(level.name != not_applicable, "{field}.name", "is kept for items that don't apply")
    demand(@find_level(level.name) == at, "{field}.name", "is already another level's name")
    if at == 0 {
      demand(level.credit == 0, "{field}.credit", "must be 0, since the first level is the worst")
    } else {
      is_rising = level.credit >= @levels[at - 1].credit
      demand(is_rising, "{field}.credit", "can't be less than the level before it")
    }

    if at == @levels.size - 1 {
      demand(level.credit == 100, "{field}.credit", "must be 100, since the last level is the best")
    }
  }
}

fn Scale.check_conversions(self, path: Str) {
  claim if succeeds { meaning.has_short_conversions(self) }

  for at, conversion in @converts {
    field = "{path}.converts[{at}]"
    demand(2 <= conversion.size <= 21, field, "must name each level of an older scale")
    is_first = @find_conversion(conversion.keys()) == at
    demand(is_first, field, "is for the same scale as an earlier one")
    for old_name, names in conversion {
      is_on_scale = not names.is_empty() and names.all(name => @find_level(name) is not none)
      demand(is_on_scale, "{field}.{old_name}", "must list one or more levels of this scale")
      demand(names.size <= @levels.size, "{field}.{old_name}", "lists more levels than there are")
    }
  }
}

fn Item.check(self, scale: Scale, path: Str) {
  claim if succeeds { meaning.is_usable_item(self, scale.levels) }

  if @bonus > 0 {
    demand(@weight == 0, "{path}.weight", "can't be given to a bonus item")
    demand(not @critical, "{path}.critical", "can't be true of a bonus item")
  } else {
    demand(
      @weight > 0 or @critical,
      "{path}.weight",
      "is needed, except by a bonus or critical item",
    )
  }

  if @passes_at is some(name) {
    demand(@critical, "{path}.passes_at", "is only for a critical item")
    can_fail = scale.find_level(name) is some(at) and at > 0
    demand(can_fail, "{path}.passes_at", "must be a level of the item's scale, above the worst")
  }
}

fn demand(holds: Bool, field: Str, reason: Literal) {
  if not holds { fail Flaw { field, reason } }
}
