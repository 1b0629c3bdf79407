// What a section costs, and what failing one does to the others.
part of scoring

pub spec fn MarkedSection.weight_in_play(self) -> Int {
  if @applies() { @weight } else { 0 }
}

pub spec fn Sheet.weight_in_play(self) -> Int { @sections.sum(section => section.weight_in_play()) }

// A failed section costs all that it's worth, and any other costs the part of it that was missed.
pub proof fn costs_its_share(sheet: Sheet, at: Int, deducted: Int) {
  require 0 <= at < sheet.sections.size and sheet.sections[at].applies()
  require sheet.charges(sheet.sections[at], deducted)

  spec section = sheet.sections[at]
  spec whole = sheet.weight_in_play()
  spec lost = section.marks.sum(mark => mark.lost)
  spec total = section.marks.sum(mark => mark.earned) + lost
  claim if section.is_failed() {
    is_rounded(deducted, section.weight, whole)
  } else {
    is_near(deducted, section.weight * lost, whole * total)
  }

  stake_is_weight(sheet)
  prove 0 < section.weight <= whole
  if section.is_failed() {
    cancel_scale(deducted, section.weight, whole)
  } else {
    near_the_exact_share(deducted, section.weight, whole, lost, total, section.loss())
  }
}

proof fn stake_is_weight(sheet: Sheet) {
  claim sheet.at_stake() == sheet.weight_in_play() * whole_section
}

proof fn cancel_scale(points: Int, part: Int, whole: Int) {
  require is_rounded(points, part * whole_section, whole * whole_section)
  claim is_rounded(points, part, whole)
}

proof fn near_the_exact_share(
  points: Int,
  weight: Int,
  whole: Int,
  lost: Int,
  total: Int,
  share: Int,
) {
  require 0 < weight <= whole and 0 <= lost <= total and total > 0
  require share == whole_section * lost / total
  require is_rounded(points, weight * share, whole * whole_section)
  claim is_near(points, weight * lost, whole * total)
}

// Failing one section adds to no other's deductions, apart from a hundredth that rounding may move.
pub proof fn failing_spares_the_others(
  before: Sheet,
  after: Sheet,
  failed: Int,
  at: Int,
  was: Int,
  now: Int,
) {
  require 0 <= failed < before.sections.size and 0 <= at < before.sections.size and at != failed
  require after.sections.size == before.sections.size
  require after.sections == before.sections.with_item_at(failed, after.sections[failed])
  require after.sections[failed].weight == before.sections[failed].weight
  require after.sections[failed].is_failed()
  require before.charges(before.sections[at], was) and after.charges(after.sections[at], now)
  claim now <= was + 1

  prove before.at_stake() <= after.at_stake()
}

proof fn step_is_charged(sheet: Sheet, at: Int, deducted: Int) {
  require 0 <= at < sheet.sections.size

  spec before = sheet.sections[..at].sum(each => each.weighted_loss())
  spec step = sheet.sections[at].weighted_loss()

  require deducted
    == points_lost(before + step, sheet.at_stake()) - points_lost(before, sheet.at_stake())

  claim sheet.charges(sheet.sections[at], deducted)

  prove sheet.sections[at].at_stake() <= sheet.at_stake()
}
