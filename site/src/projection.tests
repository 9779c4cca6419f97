import ../../share/repeats
import ../../share/rotation { monday, shaped }

test "two songs that trade hours from day to day are a near repeat" {
  two_weeks = Projection(shaped(hours: 3, per_hour: 1, size: 2), monday)
  marks = two_weeks.marks(0)
  expect marks.size == 14
  expect marks[0][..4] == [:again, :resting, :again, :no_slots]
  expect marks[1][..4] == [:resting, :again, :resting, :no_slots]
  expect two_weeks.tallies()[1] == Tally { plays: 21, hours: [0, 1, 2], daily_hours: [] }
}

test "the same hour on two days running is marked on both" {
  marks = Projection(shaped(hours: 1, per_hour: 2, size: 3), monday).marks(0)
  expect marks[..4].map(day => day[0]) == [:again, :again, :resting, :again]
}

test "a song that has an hour on every other day is marked, even if its slot moves" {
  two_weeks = Projection(shaped(hours: 1, per_hour: 12, size: 25), monday)
  expect two_weeks.marks(0)[..3].map(day => day[0]) == [:again, :resting, :again]

  // This one has crept out of the hour by the last of those days.
  expect two_weeks.marks(6)[..3].map(day => day[0]) == [:playing, :resting, :playing]
}

test "two plays in one hour count as one day there" {
  two_weeks = Projection(shaped(hours: 1, per_hour: 4, size: 2), monday)
  expect two_weeks.tallies()[0] == Tally { plays: 28, hours: [0], daily_hours: [0] }
  expect two_weeks.marks(0).all(day => day[0] is :daily)
  expect two_weeks.marks(none).all(day => day[0] is :resting)
}

fn marked(two_weeks: Projection, position: Int) -> List<Mark> {
  two_weeks.marks(position).flat_map(day => day.filter(mark => mark is not :resting | :no_slots))
}

test "three plays that are all in one hour are marked, but not two, or a category's only hour" {
  six_days = Projection(shaped(hours: 24, per_hour: 1, size: 144), monday)
  expect marked(six_days, 47) == [:again, :again, :again]
  expect marked(six_days, 48) == [:playing, :playing]
  expect marked(Projection(shaped(hours: 1, per_hour: 1, size: 5), monday), 0)
    == [:playing, :playing, :playing]

  // Each play is a slot earlier, so only a song that begins last in its hour stays there.
  creeping = Projection(shaped(hours: 24, per_hour: 3, size: 287), monday)
  expect marked(creeping, 149) == [:again, :again, :again]
  expect marked(creeping, 148) == [:playing, :playing, :playing]
  expect marked(creeping, 2) == [:playing, :playing, :playing, :playing]
}

test "the chart marks some song just when the size isn't called clear" {
  set_time_limit(2m)
  (hours, per_hour) = (each(1, 2, 3), each(1, 3))
  for size in 1..=8 * hours * per_hour {
    two_weeks = Projection(shaped(hours, per_hour, size), monday)
    is_marked = any position in 0..size {
      marked(two_weeks, position).any(it => it is not :playing)
    }

    expect (size, is_marked) == (size, repeats.verdict_on(two_weeks.rotation) is not :clear)
  }
}
