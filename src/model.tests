// A plain model of the station, written from NOTES.md. It plays each day one slot at a time, and
// keeps what it played. It mustn't call the arithmetic in share/, which it's there to check.
import ../share/slots { Slots }

// `due` is the place of the song that will open the first day that hasn't begun.
pub data Wheel {
  slots: Slots,
  titles: List<Text>,
  due: Int = 0,
  version: Int = 1,
  is_retired: Bool = false,
}

pub data Spin { hour: Int, minute: Int, title: Text }

pub fn Wheel.play_day(edit self) -> List<Spin> {
  var spins = List<Spin>()
  for hour in @slots.hours {
    for minute in @slots.minutes {
      spins.push(Spin { hour, minute, title: @titles[@due] })
      @due = (@due + 1) % @titles.size
    }
  }

  spins
}

pub fn Wheel.repeats_daily(self) -> Bool {
  var wheel = copy self
  var survivors = wheel.play_day()
  for _ in 1..14 {
    spins = wheel.play_day()
    survivors.retain(first => spins.any(it => it.hour == first.hour and it.title == first.title))
  }

  not survivors.is_empty()
}

// The model's titles are only ever respelled with a space.
fn is_same(title: Str, other: Str) -> Bool { title.trim() == other.trim() }

pub fn has_double(titles: [Text]) -> Bool {
  titles.any(title => titles.count(other => is_same(title, other)) > 1)
}

// Gives none if the change doesn't fit.
pub fn Wheel.changed(self, adds: [Text], drops: [Text]) -> Wheel? {
  if adds.is_empty() and drops.is_empty() { return none }
  if adds.any(title => @titles.has(title)) or drops.any(title => not @titles.has(title)) {
    return none
  }

  var unplaced = adds.filter(added => not drops.any(it => is_same(it, added))).reversed()
  var places = List<Text?>()
  for title in @titles {
    if not drops.has(title) {
      places.push(title)
    } else if adds.first_where(added => is_same(added, title)) is some(corrected) {
      places.push(corrected)
    } else {
      places.push(unplaced.pop())
    }
  }

  titles = places.filter_map(place => place) + unplaced.reversed()
  if titles.is_empty() or has_double(titles) { return none }
  due = places[..@due].count(place => place is not none) % titles.size
  Wheel { ..self, titles, due, version: @version + 1 }
}

// It didn't play while it was retired, so the same song is still due.
pub fn Wheel.brought_back(self) -> Wheel {
  Wheel { ..self, is_retired: false, version: @version + 1 }
}

// `logs` has each day that has begun, from March 1. `hour` counts from that day's start in UTC.
pub data Station {
  wheels: List<Wheel>,
  logs: List<List<Spin>> = [[]],
  hour: Int = 9,
  hours_ahead: Int = 0,
}

pub fn Station.begin_day(edit self) {
  var log = List<Spin>()
  for edit wheel in @wheels {
    if not wheel.is_retired { log.append(wheel.play_day()) }
  }

  @logs.push(log.sorted_by(spin => (spin.hour, spin.minute)))
}

pub fn Station.catch_up(edit self) {
  while 24 * @logs.size <= @hour + @hours_ahead { @begin_day() }
}

pub fn Station.is_taken(self, slots: Slots, except: Int? = none) -> Bool {
  for index, wheel in @wheels {
    if index == except or wheel.is_retired { continue }
    shares_an_hour = wheel.slots.hours.any(hour => slots.hours.has(hour))
    if shares_an_hour and wheel.slots.minutes.any(minute => slots.minutes.has(minute)) {
      return true
    }
  }

  false
}

// The first of these songs that another category has, and that category's place.
pub fn Station.first_taken(self, titles: [Text], except: Int? = none) -> (Text, Int)? {
  for title in titles {
    for index, wheel in @wheels {
      if index != except and not wheel.is_retired and wheel.titles.any(it => is_same(it, title)) {
        return (title, index)
      }
    }
  }

  none
}
