// A score, item by item.
//
// Rounding each cost by itself wouldn't add up to the score. So this keeps an unrounded running
// total of the loss, and an item's deduction is how far it moves the rounded total.
part of scoring

pub type Outcome = scored | failed | not_applicable

pub data Line { deduction: Hundredths, bonus: Hundredths, is_miss: Bool, fails_section: Bool }

pub data SectionCard { outcome: Outcome, lines: List<Line> where it.size <= 50 }

pub type Scorecard {
  pub readonly score: Int,
  pub readonly sections: List<SectionCard> where it.size <= 30,
}
  claim @score
    == full_score - @sections.sum(card => card.deductions()) + @sections.sum(card => card.bonuses())

pub Scorecard is Equal
pub Scorecard is store.Row

pub fn SectionCard.deductions(self) -> Int { @lines.sum(line => line.deduction) }

pub fn SectionCard.bonuses(self) -> Int { @lines.sum(line => line.bonus) }

// Only a miss is called one, or costs anything.
pub spec fn is_line_for(line: Line, mark: Mark, is_failed: Bool) -> Bool {
  line.is_miss == (mark.lost > 0 or mark.fails_section)
    and (line.is_miss or line.deduction == 0)
    and line.fails_section == mark.fails_section
    and line.bonus == if is_failed { 0 } else { mark.bonus }
}

pub spec fn itemizes(card: SectionCard, section: MarkedSection) -> Bool {
  (card.outcome is :failed) == section.is_failed()
    and (card.outcome is :not_applicable) == not section.applies()
    and card.lines.size == section.marks.size
    and every at in 0..card.lines.size {
      is_line_for(card.lines[at], section.marks[at], section.is_failed())
    }
}

// Whether this is the section's part of the sheet's loss, rounded up or down.
pub spec fn Sheet.charges(self, section: MarkedSection, deducted: Int) -> Bool {
  opaque
  if section.applies() {
    is_rounded(deducted, section.weighted_loss(), @at_stake())
  } else {
    deducted == 0
  }
}

pub fn Sheet.scorecard(self) -> Scorecard {
  claim result.score == @score()
  claim result.sections.size == @sections.size
  claim every at in 0..@sections.size { itemizes(result.sections[at], @sections[at]) }
  claim every at in 0..@sections.size { @charges(@sections[at], result.sections[at].deductions()) }

  at_stake = @at_stake()
  var cards = List<SectionCard>(), lost_before = 0
  for at, section in @sections {
    invariant lost_before == @sections[..at].sum(each => each.weighted_loss())
    invariant cards.sum(each => each.deductions()) == points_lost(lost_before, at_stake)
    invariant cards.sum(each => each.bonuses()) == @sections[..at].sum(each => each.bonus())
    invariant cards.size == at and every i in 0..at { itemizes(cards[i], @sections[i]) }
    invariant every i in 0..at { @charges(@sections[i], cards[i].deductions()) }

    card = section.card(lost_before, at_stake)
    proof step_is_charged(self, at, card.deductions())
    cards.push(card)
    lost_before += section.weighted_loss()
  }

  // The running totals have reached the ones that the score is made of.
  prove lost_before == @lost()
  prove cards.sum(each => each.bonuses()) == @sections.sum(each => each.bonus())
  Scorecard { score: @score(), sections: cards }
}

fn MarkedSection.card(self, lost_before: Stake, at_stake: Stake) -> SectionCard {
  claim result.deductions()
    == points_lost(lost_before + @weighted_loss(), at_stake) - points_lost(lost_before, at_stake)
  claim result.bonuses() == @bonus()
  claim itemizes(result, self)

  proof runs_from_none_to_all(self)
  is_failed = @is_failed()
  var lines = List<Line>(), deducted = points_lost(lost_before, at_stake)
  for at, mark in @marks {
    invariant deducted == points_lost(lost_before + @weight * running_loss(self, at), at_stake)
    invariant lines.sum(line => line.deduction) == deducted - points_lost(lost_before, at_stake)
    invariant lines.sum(line => line.bonus)
      == if is_failed { 0 } else { @marks[..at].sum(each => each.bonus) }
    invariant lines.size == at and every i in 0..at { is_line_for(lines[i], @marks[i], is_failed) }

    proof only_a_miss_adds_loss(self, at)
    total = points_lost(lost_before + @weight * @loss_of_first(at + 1), at_stake)
    lines.push(Line {
      deduction: total - deducted,
      bonus: if is_failed { 0 } else { mark.bonus },
      is_miss: mark.is_miss(),
      fails_section: mark.fails_section,
    })

    deducted = total
  }

  outcome: Outcome = if is_failed {
    :failed
  } else if @applies() {
    :scored
  } else {
    :not_applicable
  }

  SectionCard { outcome, lines }
}

// The part of `loss` that's due to the first `count` items. Each miss bears what it lost, and the
// critical items that failed the section share the rest of it equally.
fn MarkedSection.loss_of_first(self, count: Size) -> Share {
  require count <= @marks.size
  claim never panics
  claim result == running_loss(self, count)

  first = @marks[..count]
  total = @earned() + @lost()
  prove 0 <= first.sum(mark => mark.lost) <= @lost() <= total <= 10_000_000
  missed = share_of_section(first.sum(mark => mark.lost), total)
  failures = @marks.count(mark => mark.fails_section)
  if failures == 0 { return missed }
  rest = whole_section - share_of_section(@lost(), total)
  failures_so_far = first.count(mark => mark.fails_section)
  prove failures_so_far <= failures <= 50
  prove rest * failures_so_far / failures <= rest
  missed + rest * failures_so_far / failures
}
