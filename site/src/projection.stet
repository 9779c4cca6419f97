// Two weeks of a rotation's plays, and what they come to for each song.
import time { Date }
import ../../share/repeats { days_projected }
import ../../share/rotation { Play, Rotation }
import ../../share/slots { all_hours }

pub data Day { date: Date, plays: List<Play> }
pub data Projection { rotation: Rotation, days: List<Day> }

pub fn Projection.new(rotation: Rotation, first_day: Date) -> Projection {
  last_day = first_day.plus_days(days_projected - 1) else panic("the calendar has run out")
  days = first_day.through(last_day).map(date => Day { date, plays: rotation.plays_on(date) })
  Projection { rotation, days }
}

// What an hour of a day holds for one song. It's `again` if the song also has that hour on the day
// before or after, or on every other day, or if it's stuck in that hour. It's `daily` if it has the
// hour on all of the days.
pub type Mark = no_slots | resting | playing | again | daily

// Gives a row for each day, with a mark for each hour. With no position, nothing plays.
pub fn Projection.marks(self, position: Int?) -> List<List<Mark>> {
  heard = @days.map(day => day.plays.filter(play => play.position == position).map(it => it.hour))
  plays = heard.flat_map(hours => hours)
  is_stuck = @rotation.slots.hours.size > 1 and plays.size >= 3 and Set.of(plays).size == 1
  List.filled_by(heard.size, day => all_hours.map(hour => {
    if not @rotation.slots.hours.has(hour) { return Mark.no_slots }
    if not heard[day].has(hour) { return Mark.resting }
    if heard.all(hours => hours.has(hour)) { return Mark.daily }
    is_again = [day - 1, day + 1].any(other => heard.get(other)?.has(hour) == true)
    alternates = every other in 0..heard.size { other % 2 != day % 2 or heard[other].has(hour) }
    if is_again or alternates or is_stuck { Mark.again } else { Mark.playing }
  }))
}

// `hours` are those in which a song is heard at all, and `daily_hours` those that it has every day.
pub data Tally { plays: Int, hours: List<Int>, daily_hours: List<Int> }

// Gives a tally for each song, in order.
pub fn Projection.tallies(self) -> List<Tally> {
  size = @rotation.songs.size
  var plays = List.filled(size, 0), days_heard = List.filled(size, List.filled(24, 0))
  for day in @days {
    var counted = Set<(Int, Int)>()
    for play in day.plays {
      plays[play.position] += 1
      if counted.add((play.position, play.hour)) { days_heard[play.position][play.hour] += 1 }
    }
  }

  List.filled_by(size, position => Tally {
    plays: plays[position],
    hours: all_hours.filter(hour => days_heard[position][hour] > 0).map(hour => Int(hour)),
    daily_hours: all_hours
      .filter(hour => days_heard[position][hour] == days_projected)
      .map(hour => Int(hour)),
  })
}
