// The station's name and its time zone, which says when a day's plays begin.
import calls { Edit }
import text_search
import time { Date }
import tzdata
import server/backend { Now, Tx, User }
import ../share/words { Name }
import ./state { State, Station, permit }

// The zone is none if its field has been cleared.
pub data Settings { name: Name, zone: Text? }

// `next_start` is the day on which a change would go on air, if it were approved now.
pub data About { settings: Settings, today: Date, next_start: Date }

fn settings_of(station: Station) -> Settings { Settings { name: station.name, zone: station.zone } }

export query about(_user: User, db: State, now: Now) -> About {
  About { settings: settings_of(db.station), today: db.today(now), next_start: db.next_start(now) }
}

// It's compared with every zone, and none has so long a name.
pub type ZoneSearch = Text where it.size <= 100

export query zones(_user: User, search: ZoneSearch) -> List<Text> {
  var names = tzdata.names()
  names.retain(name => text_search.contains(name, search.replace(" ", "_")))
  names.truncate(30)
  names
}

export mutation update(
  _user: User,
  edit db: State,
  edit tx: Tx,
  change: Edit<Settings>,
) -> Settings {
  permit(tx.role, :run_station)
  settings = change.over(settings_of(db.station))
  zone = settings.zone else ""
  if tzdata.load(zone) is none { fail calls.invalid("Choose a time zone from the list.") }

  // The new zone may still be on yesterday, but a day that has begun mustn't be opened again.
  if db.last_start is not none { db.last_start = db.next_start(tx.now) }
  db.station = Station { name: settings.name, zone }
  settings
}
