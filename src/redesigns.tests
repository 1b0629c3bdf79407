// Generated versions of a form, and a plain model of what an old answer could be on a new one. The
// model works on names, as README.md does, and calls none of the code that rescores.
import ./answers
import ./design { Conversion, Design, Item, Scale, ScaleLevel, Section }
import ./grading
import ./model { Kind, LowCap }
import ./rubric { Answers, Outlook, Range, Rubric }

// Some of these share a name, all their names in another order, or everything but their credits.
pub table Ruler | names: Str       | middle_credit: Int {
  yes_no        | "no yes"         | 0
  swapped       | "yes no"         | 0
  partly        | "no partly yes"  | 50
  quality       | "poor fair good" | 40
  lenient       | "poor fair good" | 100
  upside_down   | "good fair poor" | 40
}

fn Ruler.level_names(self) -> List<Text> { @names.words().map(name => Text(name)) }

pub type Choice = Int where 0 <= it <= 83

pub data Asked {
  is_dropped: Bool,
  section: Int where 0 <= it <= 2,
  kind: Kind,
  weight: Int where 1 <= it <= 100,
  ruler: Ruler,
  may_not_apply: Bool,
  passes_above_worst: Bool,
  answer: Choice,  // for a review on this form
}

// `choices` picks the levels that each old level converts to.
pub data Converted { from: Ruler, to: Ruler, choices: [Choice; 3] }

// An item's id is its position here, so any two forms have items in common.
pub data Form {
  items: [Asked; 4],
  weights: [u8; 3],
  conversions: List<Converted> where it.size <= 12,
  is_reversed: Bool,
  cap: LowCap?,
}

pub type ItemId = Int where 0 <= it <= 3

// Leads make a draft by copying the form in use, and changing a little of it.
pub type Edit =
  | reorder
  | convert(ItemId, [Choice; 3])  // from the item's scale to itself
  | drop_conversions
  | change_scale(ItemId, Ruler)
  | toggle_may_not_apply(ItemId)
  | toggle_dropped(ItemId)
  | change_cap(LowCap?)

pub fn Form.apply(edit self, change: Edit) {
  match change {
    :reorder => @is_reversed = not @is_reversed
    :convert(id, choices) => {
      ruler = @items[id].ruler
      @conversions = [Converted { from: ruler, to: ruler, choices }] + @conversions.first_items(11)
    }
    :drop_conversions => @conversions = []
    :change_scale(id, ruler) => @items[id].ruler = ruler
    :toggle_may_not_apply(id) => @items[id].may_not_apply = not @items[id].may_not_apply
    :toggle_dropped(id) => @items[id].is_dropped = not @items[id].is_dropped
    :change_cap(cap) => @cap = cap
  }
}

pub fn Form.design(self) -> Design {
  var sections = List<Section>()
  for at in 0..3 {
    var items = List<Item>()
    for id, asked in @items {
      if asked.section == at and (id == 0 or not asked.is_dropped) { items.push(asked.item(id)) }
    }

    if items.is_empty() { continue }
    if items.all(item => item.weight == 0) { items[0] = Item { ..items[0], weight: 1, bonus: 0 } }
    if @is_reversed { items.reverse() }
    sections.push(Section { title: "s", weight: Int(@weights[at]) + 1, items })
  }

  Design { title: "t", cap: @cap, scales: Ruler.all.map(ruler => @scale(ruler)), sections }
}

fn Form.scale(self, ruler: Ruler) -> Scale {
  names = ruler.level_names()
  levels = List.filled_by(names.size, at => {
    credit = if at == 0 { 0 } else if at == names.size - 1 { 100 } else { ruler.middle_credit }
    ScaleLevel { name: names[at], credit }
  })

  var converts = List<Conversion>()
  for converted in @conversions {
    old_names = converted.from.level_names()
    if converted.to != ruler or converts.any(each => is_from(each, old_names)) { continue }
    var conversion = Map<Text, List<Text>>()
    for at, name in reverse old_names {
      chosen = some_of(names, converted.choices[at])
      conversion[name] = if @is_reversed { chosen.reversed() } else { chosen }
    }

    converts.push(conversion)
  }

  Scale { id: ruler.name, levels, converts }
}

// One or more of the names, best first.
fn some_of(names: [Text], choice: Int) -> List<Text> {
  mask = choice % ((1 << names.size) - 1) + 1
  var chosen = List<Text>()
  for at, name in reverse names {
    if (mask >> at) % 2 == 1 { chosen.push(name) }
  }

  chosen
}

fn Asked.item(self, id: Int) -> Item {
  item = Item { id: "{id}", text: "?", scale: @ruler.name, may_not_apply: @may_not_apply }
  passes_at = if @passes_above_worst { some(@ruler.level_names()[1]) } else { none }
  match @kind {
    :weighted => Item { ..item, weight: @weight }
    :critical => Item { ..item, weight: @weight, critical: true, passes_at }
    :gate => Item { ..item, critical: true, passes_at }
    :bonus => Item { ..item, bonus: @weight }
  }
}

fn items_of(design: Design) -> List<Item> { design.sections.flat_map(each => each.items) }

// A review's answers on this form.
pub fn Form.written(self) -> Map<Text, Text> {
  design = @design()
  Map.of(items_of(design), item => {
    names = offered(design, item)
    (item.id, names[@items[item.id.to_int() else panic("an id is a position")].answer % names.size])
  })
}

fn scale_for(design: Design, item: Item) -> Scale {
  design.scales.first_where(scale => scale.id == item.scale) else panic("the form has its scales")
}

fn names_in(scale: Scale) -> List<Text> { scale.levels.map(level => level.name) }

fn offered(design: Design, item: Item) -> List<Text> {
  var names = names_in(scale_for(design, item))
  if item.may_not_apply { names.push("n/a") }
  names
}

fn is_from(conversion: Conversion, names: [Text]) -> Bool {
  conversion.keys().sorted() == names.sorted()
}

fn conversion_from(scale: Scale, names: [Text]) -> Map<Text, Set<Text>>? {
  conversion = try scale.converts.first_where(each => is_from(each, names))
  Map.of(names, name => (name, Set.of(conversion[name])))
}

// The levels of one scale that a name on an older one could stand for.
fn levels_meant(name: Text, from: Scale, to: Scale) -> List<Text> {
  keeps_names = names_in(from) == names_in(to)
  conversion = conversion_from(to, names_in(from)) else {
    return if keeps_names { [name] } else { names_in(to) }
  }

  was_in_use = conversion_from(from, names_in(from)) == conversion
  if keeps_names and was_in_use { [name] } else { conversion[name].keys() }
}

pub fn scale_in(design: Design, id: Str) -> Scale? {
  scale_for(design, try items_of(design).first_where(item => item.id == id))
}

fn scales_match(a: Scale, b: Scale) -> Bool {
  names = names_in(a)
  names == names_in(b) and conversion_from(a, names) == conversion_from(b, names)
}

// A form's review, and the versions that have been adopted since, oldest first.
pub data Reviewed { form: Form, later: List<Design> = [] }

// The levels of the redesign's scale that the name recorded for an item could stand for.
fn Reviewed.levels_now(self, id: Str, name: Text, own: Scale, scale: Scale) -> List<Text> {
  since = @later.filter_map(design => scale_in(design, id))
  for at, version in since {
    if names_in(version).sorted() == names_in(own).sorted()
        and levels_meant(name, own, version) != [name] {
      if (since[at + 1..] + [scale]).all(each => scales_match(version, each)) { break }
      return names_in(scale)
    }
  }

  levels_meant(name, own, scale)
}

// Each answer that a lead could have given to an item of the redesign.
fn Reviewed.possible_answers(self, redesign: Design, item: Item) -> List<Text> {
  version = @form.design()
  old_item =
    items_of(version).first_where(each => each.id == item.id) else return offered(redesign, item)
  name = @form.written()[item.id]
  if name == "n/a" {
    return if item.may_not_apply { [name] } else { offered(redesign, item) }
  }

  var names = @levels_now(item.id, name, scale_for(version, old_item), scale_for(redesign, item))
  if item.may_not_apply and not old_item.may_not_apply { names.push("n/a") }
  names
}

// The answers that an item's range covers. One that could be "n/a" or a middle level counts as new.
fn Reviewed.covered_answers(self, redesign: Design, item: Item) -> List<Text> {
  names = @possible_answers(redesign, item)
  levels = names_in(scale_for(redesign, item))
  could_be_middle = levels[1..levels.size - 1].any(level => names.has(level))
  if names.has("n/a") and could_be_middle { offered(redesign, item) } else { names }
}

// Each way to fill in a whole form, given the choices for each item.
fn ways_to_fill_in(design: Design, choices: fn(Item) -> List<Text>) -> List<Answers> {
  var reviews: List<Map<Text, Text>> = [Map()]
  for item in items_of(design) {
    names = choices(item)
    reviews = reviews.flat_map(so_far => names.map(name => {
      var longer = copy so_far
      longer[item.id] = name
      longer
    }))
  }

  reviews.map(each => answers.read(design, each))
}

// The name of each answer that follow-ups have given, by item id.
pub type Said = Map<Text, Text>

fn said_or(said: Said, item: Item, take otherwise: List<Text>) -> List<Text> {
  if said.get(item.id) is some(name) { [name] } else { otherwise }
}

// Scores every way that the redesign could have been filled in, for this review.
pub fn Reviewed.outlook_on(self, redesign: Design, said: Said = Map()) -> Outlook {
  scores = @scores_on(redesign, said)
  if scores.all(score => score is none) { return :unscored }

  // Answers that leave nothing to score count as having lost nothing (NOTES.md).
  rubric = Rubric(redesign)
  covered = ways_to_fill_in(redesign, item => said_or(said, item, @covered_answers(redesign, item)))
    .map(each => rubric.sheet(each).score())
    .map(score => if redesign.cap is some(cap) and score > 100 * cap { 100 * cap } else { score })
    .sorted()
  range = Range { low: covered[0], high: covered[covered.size - 1] }
  if scores.has(none) { :maybe_unscored(range) } else { :scored(range) }
}

// What each of those ways would really get, which is none if it leaves nothing to score.
pub fn Reviewed.scores_on(self, redesign: Design, said: Said = Map()) -> List<Int?> {
  ways_to_fill_in(redesign, item => said_or(said, item, @possible_answers(redesign, item)))
    .map(each => grading.grade(redesign, each)?.score)
}

// For each item of the redesign, what a lead could have answered, in the order that it offers them.
pub fn Reviewed.choices_on(self, redesign: Design) -> Map<Text, List<Text>> {
  Map.of(items_of(redesign), item => {
    possible = @possible_answers(redesign, item)
    (item.id, offered(redesign, item).filter(name => possible.has(name)))
  })
}

pub fn Reviewed.unknown_on(self, redesign: Design, said: Said = Map()) -> List<Text> {
  items_of(redesign)
    .filter(item => @possible_answers(redesign, item).size > 1)
    .filter(item => not said.has(item.id))
    .map(item => item.id)
}

// Whether both designs have the item, and ask it the same way.
pub fn ask_alike(a: Design, b: Design, id: Str) -> Bool {
  item_a = items_of(a).first_where(item => item.id == id) else return false
  item_b = items_of(b).first_where(item => item.id == id) else return false
  (scale_a, scale_b) = (scale_for(a, item_a), scale_for(b, item_b))
  item_a.may_not_apply == item_b.may_not_apply
    and names_in(scale_a) == names_in(scale_b)
    and (scale_a.converts + scale_b.converts).all(each => {
      conversion_from(scale_a, each.keys()) == conversion_from(scale_b, each.keys())
    })
}
