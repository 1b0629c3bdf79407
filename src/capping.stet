// A form's highest score.
//
// The lines still have to add up to the score, and only a miss may have a deduction. So what a cap
// takes off comes out of the bonuses. A cap is at least 100, so there's always enough of them.
part of scoring

pub fn capped(score: Int, cap: Cap?) -> Int {
  if cap is some(points) { min(score, 100 * points) } else { score }
}

// The first bonuses on the form are kept, and the last are cut.
pub fn Scorecard.capped(take self, cap: Cap?) -> Scorecard {
  score = capped(@score, cap)
  if score == @score { return self }

  var cards = List<SectionCard>()
  var room = score - full_score + @sections.sum(card => card.deductions())
  for card in @sections {
    cut = card.with_bonuses_up_to(room)
    room -= cut.bonuses()
    cards.push(cut)
  }

  Scorecard { score, sections: cards }
}

fn SectionCard.with_bonuses_up_to(self, room: Int) -> SectionCard {
  require room >= 0

  var lines = List<Line>(), left = room
  for line in @lines {
    bonus = min(line.bonus, left)
    lines.push(Line { ..line, bonus })
    left -= bonus
  }

  SectionCard { ..self, lines }
}
