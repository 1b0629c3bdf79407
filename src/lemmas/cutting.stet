// What failing one section does to the bonuses that a cap leaves the others.
part of scoring

pub proof fn failing_cuts_no_other_bonus(
  before: Sheet,
  after: Sheet,
  failed: Int,
  at: Int,
  cap: Cap?,
) {
  require 0 <= failed < before.sections.size and 0 <= at < before.sections.size and at != failed
  require after.sections.size == before.sections.size
  require after.sections == before.sections.with_item_at(failed, after.sections[failed])
  require after.sections[failed].weight == before.sections[failed].weight
  require after.sections[failed].is_failed()
  claim if before.scorecard() returns was and after.scorecard() returns now {
    now.score <= was.score
      and now.sections[at].bonuses() == was.sections[at].bonuses()
      and now.room_at(at, capped(was.score, cap)) >= was.room_at(at, capped(was.score, cap))
  }

  if before.scorecard() returns was and after.scorecard() returns now {
    failing_loses_no_less(before, after, failed)
    shows_its_bonuses(was, before)
    shows_its_bonuses(now, after)
    sums_compare(now.sections, was.sections, card => card.bonuses())
    sums_compare(now.sections[..at], was.sections[..at], card => card.bonuses())
  }
}

proof fn failing_loses_no_less(before: Sheet, after: Sheet, failed: Int) {
  require 0 <= failed < before.sections.size and after.sections.size == before.sections.size
  require after.sections == before.sections.with_item_at(failed, after.sections[failed])
  require after.sections[failed].weight == before.sections[failed].weight
  require after.sections[failed].is_failed()
  claim points_lost(before.lost(), before.at_stake()) <= points_lost(after.lost(), after.at_stake())

  sums_compare(after.sections, before.sections, section => kept(section))
  stake_is_lost_or_kept(before)
  stake_is_lost_or_kept(after)
  fewer_points_lost(after.lost(), after.at_stake(), before.lost(), before.at_stake())
}

proof fn shows_its_bonuses(card: Scorecard, sheet: Sheet) {
  require card.sections.size == sheet.sections.size
  require every at in 0..card.sections.size { itemizes(card.sections[at], sheet.sections[at]) }
  claim every at in 0..card.sections.size {
    card.sections[at].bonuses() == sheet.sections[at].bonus()
  }

  claim card.sections.sum(each => each.bonuses()) == sheet.sections.sum(each => each.bonus())
}
