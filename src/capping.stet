// A form's highest score.
//
// The lines still have to add up to the score, and only a miss may have a deduction. So what a cap
// takes off comes out of the bonuses. A cap is at least 100, so there's always enough of them.
part of scoring

pub fn capped(score: Int, cap: Cap?) -> Int {
  if cap is some(points) { min(score, 100 * points) } else { score }
}

// Whether this is the other card, but for bonuses that may be less.
pub spec fn SectionCard.is_cut_from(self, other: SectionCard) -> Bool {
  @outcome == other.outcome
    and @deductions() == other.deductions()
    and @lines.size == other.lines.size
    and every at, line in other.lines {
      @lines[at].bonus <= line.bonus and @lines[at] == Line { ..line, bonus: @lines[at].bonus }
    }
}

// How much in bonuses a score still has room for, after those of the first `count` sections.
pub spec fn Scorecard.room_at(self, count: Int, score: Int) -> Int {
  earlier = @sections[..count.clamp(0, @sections.size)].sum(card => card.bonuses())
  max(score - full_score + @sections.sum(card => card.deductions()) - earlier, 0)
}

// The first bonuses on the form are kept, and the last are cut.
pub fn Scorecard.capped(take self, cap: Cap?) -> Scorecard {
  claim result.score == capped((old self).score, cap)
  claim if result.score == (old self).score { result == old self }
  claim result.sections.size == (old self).sections.size
  claim every at, card in (old self).sections { result.sections[at].is_cut_from(card) }
  claim every at, card in (old self).sections {
    result.sections[at].bonuses() == min(card.bonuses(), (old self).room_at(at, result.score))
  }

  score = capped(@score, cap)
  if score == @score { return self }

  var cards = List<SectionCard>()
  var room = score - full_score + @sections.sum(card => card.deductions())
  for at, card in @sections {
    invariant room == @room_at(at, score)
    invariant cards.sum(each => each.deductions()) == @sections[..at].sum(each => each.deductions())
    invariant cards.sum(each => each.bonuses()) + room == @room_at(0, score)
    invariant cards.size == at and every i in 0..at { cards[i].is_cut_from(@sections[i]) }
    invariant every i in 0..at {
      cards[i].bonuses() == min(@sections[i].bonuses(), @room_at(i, score))
    }

    cut = card.with_bonuses_up_to(room)
    room -= cut.bonuses()
    cards.push(cut)
  }

  Scorecard { score, sections: cards }
}

fn SectionCard.with_bonuses_up_to(self, room: Int) -> SectionCard {
  require room >= 0
  claim result.is_cut_from(self) and result.bonuses() == min(@bonuses(), room)

  var lines = List<Line>(), left = room
  for line in @lines {
    bonus = min(line.bonus, left)
    lines.push(Line { ..line, bonus })
    left -= bonus
  }

  SectionCard { ..self, lines }
}
