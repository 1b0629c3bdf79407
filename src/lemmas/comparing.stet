// How the scores of two sheets compare.
part of scoring

pub spec fn Mark.is_at_most(self, other: Mark) -> Bool {
  @earned <= other.earned
    and @lost >= other.lost
    and @bonus <= other.bonus
    and (@fails_section or not other.fails_section)
}

pub spec fn MarkedSection.is_at_most(self, other: MarkedSection) -> Bool {
  @weight == other.weight
    and @marks.size == other.marks.size
    and every at in 0..@marks.size { @marks[at].is_at_most(other.marks[at]) }
}

pub proof fn better_marks_score_no_less(worse: Sheet, better: Sheet) {
  require worse.sections.size == better.sections.size
  require every at in 0..worse.sections.size { worse.sections[at].is_at_most(better.sections[at]) }
  claim worse.score() <= better.score()

  spec a = worse.sections
  spec b = better.sections
  prove every at in 0..a.size {
    a[at].weighted_loss() >= b[at].weighted_loss()
      and kept(a[at]) <= kept(b[at])
      and a[at].bonus() <= b[at].bonus()
  } by {
    better_section(a[at], b[at])
  }

  sums_compare(b, a, section => section.weighted_loss())
  sums_compare(a, b, section => kept(section))
  sums_compare(a, b, section => section.bonus())
  stake_is_lost_or_kept(worse)
  stake_is_lost_or_kept(better)
  fewer_points_lost(worse.lost(), worse.at_stake(), better.lost(), better.at_stake())
}

// An item that doesn't apply scores as if it weren't on the form, so that the others in its section
// share all of the section between them.
pub proof fn empty_mark_changes_nothing(listed: Sheet, omitted: Sheet, at: Int, position: Int) {
  require 0 <= at < listed.sections.size and 0 <= position < listed.sections[at].marks.size
  require listed.sections[at].marks[position] == Mark {}
  require omitted.sections.size == listed.sections.size
  require omitted.sections == listed.sections.with_item_at(at, omitted.sections[at])
  require omitted.sections[at].weight == listed.sections[at].weight
  require omitted.sections[at].marks == listed.sections[at].marks.without(position)
  claim listed.score() == omitted.score()

  same_section(listed.sections[at], omitted.sections[at], position)
  prove listed.lost() == omitted.lost()
  prove listed.at_stake() == omitted.at_stake()
}

pub proof fn only_bonuses_add(sheet: Sheet) {
  claim 0
    <= sheet.score()
    <= full_score + sheet.sections.sum(section => section.marks.sum(mark => mark.bonus))

  stake_is_lost_or_kept(sheet)
}

proof fn same_section(a: MarkedSection, b: MarkedSection, position: Int) {
  require 0 <= position < a.marks.size and a.marks[position] == Mark {}
  require a.weight == b.weight and b.marks == a.marks.without(position)
  claim a.weighted_loss() == b.weighted_loss()
  claim a.at_stake() == b.at_stake() and a.bonus() == b.bonus()
}

spec fn kept(section: MarkedSection) -> Int { section.at_stake() - section.weighted_loss() }

proof fn stake_is_lost_or_kept(sheet: Sheet) {
  claim sheet.at_stake() == sheet.lost() + sheet.sections.sum(section => kept(section))
  claim sheet.lost() <= sheet.at_stake()
}

proof fn better_section(a: MarkedSection, b: MarkedSection) {
  require a.is_at_most(b)
  claim a.weighted_loss() >= b.weighted_loss()
  claim kept(a) <= kept(b)
  claim a.bonus() <= b.bonus()

  smaller_share(a.lost(), a.earned() + a.lost(), b.lost(), b.earned() + b.lost())
}

proof fn sums_compare<T: Exact>(a: [T], b: [T], f: fn(T) -> Int) {
  require a.size == b.size and every at in 0..a.size { f(a[at]) <= f(b[at]) }
  claim a.sum(f) <= b.sum(f)
}

proof fn smaller_share(lost: Int, total: Int, less_lost: Int, other_total: Int) {
  require 0 <= less_lost <= lost <= total <= 100_000_000 and other_total <= 100_000_000
  require total - lost <= other_total - less_lost
  claim share_of_section(less_lost, other_total) <= share_of_section(lost, total)

  if total > 0 and other_total > 0 {
    floors_compare(whole_section * less_lost, other_total, whole_section * lost, total)
  }
}

proof fn fewer_points_lost(lost: Stake, total: Stake, less_lost: Stake, other_total: Stake) {
  require less_lost <= lost <= total and total - lost <= other_total - less_lost
  claim points_lost(less_lost, other_total) <= points_lost(lost, total)

  smaller_fraction(lost, total, less_lost, other_total)
  if total > 0 and other_total > 0 {
    spec points = points_lost(lost, total)
    prove 2 * full_score * less_lost * total <= (2 * points + 1) * other_total * total
  }
}

// Losing no more and keeping no less makes the loss no larger a fraction of the total.
proof fn smaller_fraction(lost: Int, total: Int, less_lost: Int, other_total: Int) {
  require 0 <= less_lost <= lost <= total and total - lost <= other_total - less_lost
  claim less_lost * total <= lost * other_total
}

proof fn floors_compare(a: Int, b: Int, c: Int, d: Int) {
  require a >= 0 and c >= 0 and b > 0 and d > 0 and a * d <= c * b
  claim a / b <= c / d

  mul_monotonic(a / b * b, a, d)
}
