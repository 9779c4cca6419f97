import ./rotation { march, shaped }

// Plays out two weeks, and lists the days on which each song is heard in each hour.
fn listen_to(rotation: Rotation) -> List<List<Int>> {
  var heard = Map<(Int, Int), List<Int>>()
  for day, date in march(3).through(march(16)) {
    for play in rotation.plays_on(date) {
      edit days = heard.get_or_insert((play.position, play.hour), [])
      if days.last() != day { days.push(day) }
    }
  }

  heard.values()
}

fn most_days_running(days: [Int]) -> Int {
  var run = 0, longest = 0
  for day in 0..14 {
    run = if days.has(day) { run + 1 } else { 0 }
    longest = max(longest, run)
  }

  longest
}

// Whether some song plays three times or more in the two weeks, all in the same hour.
fn has_song_in_one_hour(rotation: Rotation) -> Bool {
  var hours = List.filled(rotation.songs.size, List<Int>())
  for date in march(3).through(march(16)) {
    for play in rotation.plays_on(date) { hours[play.position].push(play.hour) }
  }

  hours.any(heard => heard.size >= 3 and Set.of(heard).size == 1)
}

// This goes by the words in NOTES.md, and by none of the arithmetic.
fn expect_as_heard(rotation: Rotation) {
  heard = listen_to(rotation)
  run = heard.map(days => most_days_running(days)).max() else 0
  is_every_other_day = heard.any(days => days == [0, 2, 4, 6, 8, 10, 12])
  is_stuck = rotation.slots.hours.size > 1 and has_song_in_one_hour(rotation)
  expected: Verdict = if run == 14 {
    :daily
  } else if run > 1 or is_every_other_day or is_stuck {
    :near
  } else {
    :clear
  }

  (slots, size) = (rotation.slots, rotation.songs.size)
  expect (slots.per_hour(), size, verdict_on(rotation)) == (slots.per_hour(), size, expected)
  expect longest_run(slots, size) == run
}

test "runs and verdicts agree with two weeks of plays" {
  hours = each(1, 2, 5, 13, 24)
  for per_hour in [1, 2, 3, 4, 6, 7, 12] {
    for size in 1..=50 { expect_as_heard(shaped(hours, per_hour, size)) }
  }
}

type HourCount = Int where 1 <= it <= 24
type SlotCount = Int where 1 <= it <= 12

test "they agree for any slots and any size" (
  hours: HourCount,
  per_hour: SlotCount,
  size: SongCount,
) {
  expect_as_heard(shaped(hours, per_hour, size))
}

// Few sizes that are drawn at random come near a whole number of days.
test "they agree for sizes that are close to a few days' slots" (
  hours: HourCount,
  per_hour: SlotCount,
) {
  for days in 2..=7 {
    for extra in -3..=3 {
      size = SongCount.of(days * hours * per_hour + extra) else continue
      expect_as_heard(shaped(hours, per_hour, size))
    }
  }
}

test "a sixth song locks two slots an hour to the same times, and five or nine don't" {
  slots = shaped(hours: 24, per_hour: 2, size: 1).slots
  expect [5, 6, 7, 8, 9].map(size => verdict(slots, size))
    == [:clear, :daily, :near, :daily, :clear]
  expect clear_size_below(slots, 6) == 5 and clear_size_above(slots, 6) == 9
  expect clear_size_below(slots, 5) is none and clear_size_above(slots, max_songs) is none
}

test "a song can keep to its hour without keeping to its slot" {
  rotation = shaped(hours: 2, per_hour: 3, size: 4)
  expect cycle_days(rotation.slots, 4) == 2 and verdict_on(rotation) is :daily
}

test "the same times on every other day are a near repeat" {
  rotation = shaped(hours: 24, per_hour: 1, size: 16)
  expect longest_run(rotation.slots, 16) == 1 and cycle_days(rotation.slots, 16) == 2
  expect verdict_on(rotation) is :near
}

test "so is the same hour on every other day, in a slot that's later each time" {
  rotation = shaped(hours: 1, per_hour: 12, size: 25)
  expect longest_run(rotation.slots, 25) == 1 and cycle_days(rotation.slots, 25) == 25
  expect verdict_on(rotation) is :near
}

test "the cycle ends on the first day that opens with the same song" {
  rotation = shaped(hours: each(7, 24), per_hour: each(1, 2), size: each(1..=20))
  is_same = march(2).through(march(21)).map(day => rotation.position_at(day, 0) == 0)
  expect is_same.find(true) == cycle_days(rotation.slots, rotation.songs.size) - 1
}

test "there's always a size to suggest, since some size is clear for any slots" {
  slots = shaped(hours: each(1..=24), per_hour: each(1..=12), size: 1).slots
  expect verdict(slots, max_songs) is :clear or clear_size_below(slots, max_songs) is not none
}

test "72 songs in one slot an hour aren't clear, since each only ever gets its own hour" {
  rotation = shaped(hours: 24, per_hour: 1, size: 72)
  expect listen_to(rotation).size == 72
  expect verdict_on(rotation) is :near
}

test "with one slot an hour, a few whole days of songs are a near repeat, but a week isn't" {
  slots = shaped(hours: 24, per_hour: 1, size: 1).slots
  expect verdict(slots, each(72, 96, 120, 144)) is :near
  expect [36, 71, 73, 168, 24].map(size => verdict(slots, size))
    == [:clear, :clear, :clear, :clear, :daily]
  expect clear_size_below(slots, 72) == 71 and clear_size_above(slots, 72) == 73
}

test "a song can stay in its hour while it moves through the hour's slots" {
  slots = shaped(hours: 24, per_hour: 3, size: 1).slots
  expect verdict(slots, each(287, 288, 289)) is :near
  expect clear_size_below(slots, 288) == 286 and clear_size_above(slots, 288) == 290
}

test "a category that has only one hour isn't flagged for keeping to it" {
  expect verdict_on(shaped(hours: 1, per_hour: 1, size: 5)) is :clear
}
