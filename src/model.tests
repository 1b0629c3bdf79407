// Generated calls, and a plain model of their scores. The model follows the spec's words in
// floating point, and calls none of the code that it checks.
import ./design { Cap, Design, Item, Scale, ScaleLevel, Section }
import ./rubric { Answer, Answers }

pub type Kind = weighted | critical | gate | bonus  // A gate is a critical item with no weight.

pub data CallItem {
  kind: Kind,
  weight: Int where 1 <= it <= 1_000,
  level: Int where 0 <= it <= 3,
  applies: Bool,
}

pub data CallSection {
  weight: Int where 1 <= it <= 1_000,
  items: List<CallItem> where 1 <= it.size <= 8,
}

pub data Call { sections: List<CallSection> where 1 <= it.size <= 5 }

const credits = [0, 33, 80, 100]

// Bonuses often take a generated call past one of these.
pub type LowCap = Int where 100 <= it <= 200

pub fn Call.design(self, cap: Cap? = none) -> Design {
  levels = List.filled_by(4, at => ScaleLevel { name: "{at}", credit: credits[at] })
  sections = List.filled_by(@sections.size, at => {
    CallSection { weight, items } = @sections[at]
    Section {
      title: "s",
      weight,
      items: List.filled_by(items.size, i => items[i].item("{at}.{i}")),
    }
  })

  Design { title: "t", cap, scales: [Scale { id: "s", levels }], sections }
}

fn CallItem.item(self, id: Str) -> Item {
  item = Item { id, text: "?", scale: "s", may_not_apply: true }
  match @kind {
    :weighted => Item { ..item, weight: @weight }
    :critical => Item { ..item, weight: @weight, critical: true, passes_at: "2" }
    :gate => Item { ..item, critical: true, passes_at: "2" }
    :bonus => Item { ..item, bonus: @bonus_points() }
  }
}

pub fn Call.answers(self) -> Answers {
  @sections.map(section => section.items.map(item => {
    if item.applies { Answer.level(item.level) } else { Answer.not_applicable }
  }))
}

// The answers as a lead would write them, with the last item first.
pub fn Call.written(self) -> Map<Text, Text> {
  var written = Map<Text, Text>()
  for at, section in reverse @sections {
    for i, item in reverse section.items {
      written["{at}.{i}"] = if item.applies { "{item.level}" } else { "n/a" }
    }
  }

  written
}

fn CallItem.bonus_points(self) -> Int { @weight % 100 + 1 }

fn CallItem.credit(self) -> F64 { F64(credits[@level]) / 100.0 }

fn CallItem.is_weighed(self) -> Bool { @applies and @kind is :weighted | :critical }

fn CallItem.is_fatal(self) -> Bool { @applies and @kind is :critical | :gate and @level < 2 }

pub fn CallItem.is_missed(self) -> Bool { @is_fatal() or (@is_weighed() and @level < 3) }

fn CallSection.counts(self) -> Bool { @items.any(item => item.is_weighed() or item.is_fatal()) }

pub fn Call.is_scored(self) -> Bool { @sections.any(section => section.counts()) }

// The points out of 100 that a section is worth on this call.
fn Call.worth(self, section: CallSection) -> F64 {
  if not section.counts() { return 0.0 }
  100.0 * F64(section.weight)
    / F64(@sections.filter(each => each.counts()).sum(each => each.weight))
}

// An item's own weight, and its share of the weight of those that don't apply, as a fraction of its
// section.
fn CallSection.fraction(self, item: CallItem) -> F64 {
  if not item.is_weighed() { return 0.0 }
  all_weight =
    F64(@items.filter(each => each.kind is :weighted | :critical).sum(each => each.weight))
  kept_weight = F64(@items.filter(each => each.is_weighed()).sum(each => each.weight))
  passed_on = (all_weight - kept_weight) * F64(item.weight) / kept_weight
  (F64(item.weight) + passed_on) / all_weight
}

pub fn Call.exact_score(self, cap: Cap? = none) -> F64 {
  var score = if @is_scored() { 0.0 } else { 100.0 }
  for section in @sections {
    if section.items.any(item => item.is_fatal()) { continue }
    for item in section.items {
      score += @worth(section) * section.fraction(item) * item.credit()
      if item.applies and item.kind is :bonus { score += F64(item.bonus_points()) * item.credit() }
    }
  }

  if cap is some(highest) and score > F64(highest) { F64(highest) } else { score }
}

// A miss costs the part of its weight that it didn't earn. What's left of a failed section is
// shared equally among the critical items that failed it.
pub fn Call.exact_cost(self, section: CallSection, item: CallItem) -> F64 {
  var fraction = section.fraction(item) * (1.0 - item.credit())
  if item.is_fatal() {
    var left = 1.0
    for each in section.items { left -= section.fraction(each) * (1.0 - each.credit()) }
    fraction += left / F64(section.items.count(each => each.is_fatal()))
  }

  @worth(section) * fraction
}
