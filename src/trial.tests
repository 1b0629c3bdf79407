test "a change is uncertain if the range includes the old score and another" {
  expect change_of(50, Range { low: 51, high: 60 }) is :rises
  expect change_of(50, Range { low: 40, high: 49 }) is :falls
  expect change_of(50, Range { low: 50, high: 50 }) is :same
  expect change_of(50, Range { low: 50, high: 60 }) is :uncertain
}

test "averages leave out a review that the redesign can't score" {
  var tally = Tally()
  tally.add(Rescored { before: 0, after: none, unknown: [] })
  expect tally.average_before() is none and tally.average_after() is none

  tally.add(Rescored { before: 50_00, after: Range { low: 40_00, high: 60_00 }, unknown: [] })
  tally.add(Rescored { before: 70_01, after: Range { low: 80_00, high: 80_01 }, unknown: [] })
  expect tally.scored == 2 and tally.unscored == 1
  expect tally.average_before() == 60_01
  expect tally.average_after() == Range { low: 60_00, high: 70_01 }
  expect Change.all.map(change => tally.count(change)) == [1, 0, 0, 1]
}
