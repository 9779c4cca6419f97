import ../../share/rotation { monday, shaped }

test "two songs that trade hours from day to day are a near repeat" {
  two_weeks = Projection(shaped(hours: 3, per_hour: 1, size: 2), monday)
  marks = two_weeks.marks(0)
  expect marks.size == 14
  expect marks[0][..4] == [:again, :resting, :again, :no_slots]
  expect marks[1][..4] == [:resting, :again, :resting, :no_slots]
  expect two_weeks.tallies()[1] == Tally { plays: 21, hours: [0, 1, 2], daily_hours: [] }
}

test "the same hour on two days running is marked on both" {
  marks = Projection(shaped(hours: 1, per_hour: 2, size: 3), monday).marks(0)
  expect marks[..4].map(day => day[0]) == [:again, :again, :resting, :again]
}

test "a song that has an hour on every other day is marked, even if its slot moves" {
  two_weeks = Projection(shaped(hours: 1, per_hour: 12, size: 25), monday)
  expect two_weeks.marks(0)[..3].map(day => day[0]) == [:again, :resting, :again]

  // This one has crept out of the hour by the last of those days.
  expect two_weeks.marks(6)[..3].map(day => day[0]) == [:playing, :resting, :playing]
}

test "two plays in one hour count as one day there" {
  two_weeks = Projection(shaped(hours: 1, per_hour: 4, size: 2), monday)
  expect two_weeks.tallies()[0] == Tally { plays: 28, hours: [0], daily_hours: [0] }
  expect two_weeks.marks(0).all(day => day[0] is :daily)
  expect two_weeks.marks(none).all(day => day[0] is :resting)
}
