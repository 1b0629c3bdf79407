// The arithmetic of a score. A call starts at 100 points, loses what its misses cost and gains its
// bonuses. It's all in whole numbers, and a score is in hundredths of a point.
import server/store
import ./design { Cap, Weight }
import ./meaning { is_near, is_rounded }

part scorecard, capping, lemmas/itemizing, lemmas/comparing, lemmas/sections, lemmas/cutting

pub const full_score = 10_000

// A section's loss is counted in this many parts. What that cuts off only shows in a score that's
// less than a millionth of a hundredth below a tie.
const whole_section = 10_000_000_000

type Share = Int where 0 <= it <= whole_section

// Shares of sections, each times its section's weight.
type Stake = Int where 0 <= it <= 30 * 1_000 * whole_section

// An item's weight times a percentage.
pub type Amount = Int where 0 <= it <= 100_000

pub type Hundredths = Int where 0 <= it <= full_score

// What one answer does. An item that doesn't apply has the defaults: its weight is neither earned
// nor lost, which leaves the others to share its section.
pub data Mark {
  earned: Amount = 0,
  lost: Amount = 0,
  bonus: Hundredths = 0,
  fails_section: Bool = false,
}

pub fn Mark.is_miss(self) -> Bool { @lost > 0 or @fails_section }

pub data MarkedSection { weight: Weight where it > 0, marks: List<Mark> where it.size <= 50 }

pub data Sheet { sections: List<MarkedSection> where it.size <= 30 }

// This is before any cap.
pub fn Sheet.score(self) -> Int {
  claim never panics

  full_score - points_lost(@lost(), @at_stake()) + @sections.sum(section => section.bonus())
}

// Whether the call was graded on anything. If it wasn't, its score means nothing.
pub fn Sheet.applies(self) -> Bool { @sections.any(section => section.applies()) }

fn Sheet.lost(self) -> Stake { @sections.sum(section => section.weighted_loss()) }

fn Sheet.at_stake(self) -> Stake { @sections.sum(section => section.at_stake()) }

// Rounds to the nearest hundredth. A tie goes to the agent.
fn points_lost(lost: Stake, at_stake: Stake) -> Int {
  if at_stake == 0 { 0 } else { (2 * full_score * lost + at_stake - 1) / (2 * at_stake) }
}

fn MarkedSection.earned(self) -> Int { @marks.sum(mark => mark.earned) }

fn MarkedSection.lost(self) -> Int { @marks.sum(mark => mark.lost) }

pub fn MarkedSection.is_failed(self) -> Bool { @marks.any(mark => mark.fails_section) }

pub fn MarkedSection.applies(self) -> Bool { @is_failed() or @earned() + @lost() > 0 }

// A section that doesn't apply is left out, so the others share its weight.
fn MarkedSection.at_stake(self) -> Stake {
  if @applies() { @weight * whole_section } else { 0 }
}

fn MarkedSection.weighted_loss(self) -> Stake {
  claim result <= @at_stake()

  @weight * @loss()
}

fn MarkedSection.loss(self) -> Share {
  if @is_failed() { whole_section } else { share_of_section(@lost(), @earned() + @lost()) }
}

fn share_of_section(amount: Int, total: Int) -> Share {
  require 0 <= amount <= total <= 100_000_000
  claim never panics

  if total == 0 { 0 } else { whole_section * amount / total }
}

fn MarkedSection.bonus(self) -> Int {
  claim 0 <= result <= 50 * full_score

  if @is_failed() { 0 } else { @marks.sum(mark => mark.bonus) }
}
