import ./rotation { march, shaped }

// Finds the longest run the slow way, by playing out the two weeks and following each song.
fn run_by_listening(rotation: Rotation) -> Int {
  var runs = Map<(Int, Int), Int>(), longest = 0
  for day in march(3).through(march(16)) {
    var today = Map<(Int, Int), Int>()
    for play in rotation.plays_on(day) {
      run = (runs.get((play.position, play.hour)) else 0) + 1
      today[(play.position, play.hour)] = run
      longest = max(longest, run)
    }

    runs = today
  }

  longest
}

test "runs and daily repeats agree with two weeks of plays" {
  hours = each(1, 2, 5, 13, 24)
  for per_hour in [1, 2, 3, 4, 7, 12] {
    for size in 1..=50 {
      rotation = shaped(hours, per_hour, size)
      heard = run_by_listening(rotation)
      expect longest_run(rotation.slots, size) == heard
      expect (verdict_on(rotation) is :daily) == (heard == 14)
      if verdict_on(rotation) is :clear { expect heard == 1 }
    }
  }
}

test "a sixth song locks two slots an hour to the same times, and five or nine don't" {
  slots = shaped(hours: 24, per_hour: 2, size: 1).slots
  expect [5, 6, 7, 8, 9].map(size => verdict(slots, size))
    == [:clear, :daily, :near, :daily, :clear]
  expect clear_size_below(slots, 6) == 5 and clear_size_above(slots, 6) == 9
  expect clear_size_below(slots, 5) is none and clear_size_above(slots, max_songs) is none
}

test "a song can keep to its hour without keeping to its slot" {
  rotation = shaped(hours: 2, per_hour: 3, size: 4)
  expect cycle_days(rotation.slots, 4) == 2 and verdict_on(rotation) is :daily
}

test "the same times on every other day are a near repeat" {
  rotation = shaped(hours: 24, per_hour: 1, size: 16)
  expect longest_run(rotation.slots, 16) == 1 and cycle_days(rotation.slots, 16) == 2
  expect verdict_on(rotation) is :near
}

test "the cycle ends on the first day that opens with the same song" {
  rotation = shaped(hours: each(7, 24), per_hour: each(1, 2), size: each(1..=20))
  is_same = march(2).through(march(21)).map(day => rotation.position_at(day, 0) == 0)
  expect is_same.find(true) == cycle_days(rotation.slots, rotation.songs.size) - 1
}

test "there's always a size to suggest, since the largest is clear for any slots" {
  expect verdict_on(shaped(hours: each(1..=24), per_hour: each(1..=12), size: max_songs)) is :clear
}
