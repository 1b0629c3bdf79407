// What a section costs, and what failing one does to the others.
part of scoring

pub spec fn MarkedSection.weight_in_play(self) -> Int {
  if @applies() { @weight } else { 0 }
}

pub spec fn Sheet.weight_in_play(self) -> Int { @sections.sum(section => section.weight_in_play()) }

// A failed section costs all that it's worth, and any other costs the part of it that was missed.
pub proof fn costs_its_share(sheet: Sheet, at: Int, deducted: Int) {
  require 0 <= at < sheet.sections.size and sheet.sections[at].applies()
  require sheet.charges(sheet.sections[at], deducted)

  spec section = sheet.sections[at]
  spec whole = sheet.weight_in_play()
  spec lost = section.marks.sum(mark => mark.lost)
  spec total = section.marks.sum(mark => mark.earned) + lost
  claim if section.is_failed() {
    is_rounded(deducted, section.weight, whole)
  } else {
    is_near(deducted, section.weight * lost, whole * total)
  }

  stake_is_weight(sheet)
  prove 0 < section.weight <= whole
  if section.is_failed() {
    cancel_scale(deducted, section.weight, whole)
  } else {
    near_the_exact_share(deducted, section.weight, whole, lost, total, section.loss())
  }
}

proof fn stake_is_weight(sheet: Sheet) {
  claim sheet.at_stake() == sheet.weight_in_play() * whole_section
}

proof fn cancel_scale(points: Int, part: Int, whole: Int) {
  require is_rounded(points, part * whole_section, whole * whole_section)
  claim is_rounded(points, part, whole)
}

proof fn near_the_exact_share(
  points: Int,
  weight: Int,
  whole: Int,
  lost: Int,
  total: Int,
  share: Int,
) {
  require 0 < weight <= whole and 0 <= lost <= total and total > 0
  require share == whole_section * lost / total
  require is_rounded(points, weight * share, whole * whole_section)
  claim is_near(points, weight * lost, whole * total)

  prove share * total <= whole_section * lost < (share + 1) * total

  mul_monotonic(share * total, whole_section * lost, weight)
  mul_monotonic(whole_section * lost + 1, (share + 1) * total, weight)
  mul_monotonic((points - 1) * whole * whole_section + 1, full_score * weight * share, total)
  mul_monotonic(full_score * weight * share + 1, (points + 1) * whole * whole_section, total)
  mul_monotonic(weight, whole, total)
}

// Two running totals that are rounded alike differ by what's between them, rounded up or down.
proof fn step_is_rounded(before: Stake, step: Stake, at_stake: Stake) {
  require before + step <= at_stake and at_stake > 0
  claim is_rounded(
    points_lost(before + step, at_stake) - points_lost(before, at_stake),
    step,
    at_stake,
  )
}

// Failing one section adds to no other's deductions, apart from a hundredth that rounding may move.
pub proof fn failing_spares_the_others(
  before: Sheet,
  after: Sheet,
  failed: Int,
  at: Int,
  was: Int,
  now: Int,
) {
  require 0 <= failed < before.sections.size and 0 <= at < before.sections.size and at != failed
  require after.sections.size == before.sections.size
  require after.sections == before.sections.with_item_at(failed, after.sections[failed])
  require after.sections[failed].weight == before.sections[failed].weight
  require after.sections[failed].is_failed()
  require before.charges(before.sections[at], was) and after.charges(after.sections[at], now)
  claim now <= was + 1

  prove before.at_stake() <= after.at_stake()
  prove before.sections[at].at_stake() <= before.at_stake()

  if before.sections[at].applies() {
    smaller_once_rounded(
      was,
      now,
      before.sections[at].weighted_loss(),
      before.at_stake(),
      after.at_stake(),
    )
  }
}

proof fn smaller_once_rounded(was: Int, now: Int, part: Int, whole: Int, larger: Int) {
  require part >= 0 and 0 < whole <= larger
  require is_rounded(was, part, whole) and is_rounded(now, part, larger)
  claim now <= was + 1
}

proof fn step_is_charged(sheet: Sheet, at: Int, deducted: Int) {
  require 0 <= at < sheet.sections.size

  spec before = sheet.sections[..at].sum(each => each.weighted_loss())
  spec step = sheet.sections[at].weighted_loss()

  require deducted
    == points_lost(before + step, sheet.at_stake()) - points_lost(before, sheet.at_stake())

  claim sheet.charges(sheet.sections[at], deducted)

  stake_is_lost_or_kept(sheet)
  prove before + step == sheet.sections[..at + 1].sum(each => each.weighted_loss())
  first_losses_fit(sheet.sections, at + 1)
  prove sheet.sections[at].at_stake() <= sheet.at_stake()
  if sheet.sections[at].applies() { step_is_rounded(before, step, sheet.at_stake()) }
}

proof fn first_losses_fit(sections: [MarkedSection], count: Int) {
  require 0 <= count <= sections.size
  claim sections[..count].sum(each => each.weighted_loss())
    <= sections.sum(each => each.weighted_loss())

  prove sections == sections[..count] + sections[count..]
  prove sections[count..].sum(each => each.weighted_loss()) >= 0
}

pub proof fn applies_if_an_item_does(section: MarkedSection) {
  claim section.applies()
    == any mark in section.marks { mark.fails_section or mark.earned + mark.lost > 0 }
}
