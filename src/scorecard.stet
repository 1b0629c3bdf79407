// A score, item by item.
//
// Rounding each cost by itself wouldn't add up to the score. So this keeps an unrounded running
// total of the loss, and an item's deduction is how far it moves the rounded total.
part of scoring

pub type Outcome = scored | failed | not_applicable

pub data Line { deduction: Hundredths, bonus: Hundredths, is_miss: Bool, fails_section: Bool }

pub data SectionCard { outcome: Outcome, lines: List<Line> where it.size <= 50 }

pub data Scorecard { score: Int, sections: List<SectionCard> where it.size <= 30 }

pub fn SectionCard.deductions(self) -> Int { @lines.sum(line => line.deduction) }

pub fn SectionCard.bonuses(self) -> Int { @lines.sum(line => line.bonus) }

pub fn Sheet.scorecard(self) -> Scorecard {
  at_stake = @at_stake()
  var cards = List<SectionCard>(), lost_before = 0
  for section in @sections {
    cards.push(section.card(lost_before, at_stake))
    lost_before += section.weight * section.loss()
  }

  Scorecard { score: @score(), sections: cards }
}

fn MarkedSection.card(self, lost_before: Int, at_stake: Int) -> SectionCard {
  is_failed = @is_failed()
  var lines = List<Line>(), deducted = points_lost(lost_before, at_stake)
  for at, mark in @marks {
    total = points_lost(lost_before + @weight * @loss_of_first(at + 1), at_stake)
    lines.push(Line {
      deduction: total - deducted,
      bonus: if is_failed { 0 } else { mark.bonus },
      is_miss: mark.is_miss(),
      fails_section: mark.fails_section,
    })

    deducted = total
  }

  outcome: Outcome = if is_failed { :failed } else if @applies() { :scored } else { :not_applicable }
  SectionCard { outcome, lines }
}

// The part of `loss` that's due to the first `count` items. Each miss bears what it lost, and the
// critical items that failed the section share the rest of it equally.
fn MarkedSection.loss_of_first(self, count: Int) -> Int {
  first = @marks[..count]
  total = @earned() + @lost()
  missed = share_of_section(first.sum(mark => mark.lost), total)
  failures = @marks.count(mark => mark.fails_section)
  if failures == 0 { return missed }
  rest = whole_section - share_of_section(@lost(), total)
  missed + rest * first.count(mark => mark.fails_section) / failures
}
