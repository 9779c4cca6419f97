// What day it is at the station, and which day a change would start on.
part of state

fn State.zone(self) -> zone.Zone {
  tzdata.load(@station.zone) else panic("a zone is looked up before it's saved")
}

pub fn State.today(self, now: Moment) -> Date { @zone().to_local(now).date }
pub fn State.hour(self, now: Moment) -> Int { @zone().to_local(now).time.hour }

// The day on which a change goes on air, if it's made now. That's tomorrow, unless a new time zone
// has set the date back, which mustn't let a change overtake an earlier one or reopen a day.
pub fn State.next_start(self, now: Moment) -> Date {
  tomorrow = @today(now).plus_days(1) else panic("the calendar has run out")
  if @last_start is some(last) and last > tomorrow { last } else { tomorrow }
}
