// The times of day at which a category plays.

pub type Hour = Int where 0 <= it < 24
pub type Minute = Int where 0 <= it < 60 and it % 5 == 0

pub const all_hours: List<Hour> = List.filled_by(24, hour => hour)
pub const all_minutes: List<Minute> = List.filled_by(12, place => place * 5)

pub type Hours = List<Hour> where 1 <= it.size <= 24 and is_rising(it), "Choose at least one hour."

pub type Minutes = List<Minute>
  where 1 <= it.size <= 12 and is_rising(it), "Choose at least one slot in the hour."

pub fn is_rising(numbers: [Int]) -> Bool {
  every j in 0..numbers.size {
    every i in 0..j { numbers[i] < numbers[j] }
  }
}

// There's a slot at each of these minutes past each of these hours, every day.
pub data Slots { hours: Hours, minutes: Minutes }

pub fn Slots.per_hour(self) -> Int { @minutes.size }
pub fn Slots.per_day(self) -> Int { @hours.size * @minutes.size }

pub fn Slots.has(self, hour: Int, minute: Int) -> Bool {
  @hours.any(it => it == hour) and @minutes.any(it => it == minute)
}

pub fn Slots.overlaps(self, other: Slots) -> Bool {
  claim result == any hour in @hours {
    any minute in @minutes { other.has(hour, minute) }
  }

  @hours.any(hour => other.hours.has(hour)) and @minutes.any(minute => other.minutes.has(minute))
}

pub fn clock_time(hour: Int, minute: Int = 0) -> Text { "{hour.zero_pad(2)}:{minute.zero_pad(2)}" }

test "slots overlap only if they share both an hour and a minute" {
  mornings = Slots { hours: [6, 7], minutes: [0, 30] }
  expect mornings.overlaps(Slots { hours: [7, 8], minutes: [15, 30] })
  expect not mornings.overlaps(Slots { hours: [7, 8], minutes: [15, 45] })
  expect not mornings.overlaps(Slots { hours: [8, 9], minutes: [0, 30] })
}

expect Hours.of([]) is none and Hours.of([7, 7]) is none and Hours.of([8, 7]) is none
