import test_tabs
import server/scenarios { wait }
import ../share/rotation { march }
import ./account { signed_in }
import ./helpers/studio { move_to }
import ./main { play }
import ./people { invited }

with scenarios

test "a director names the station, and its day then turns at its own midnight" with test_tabs {
  play(() => {
    director = signed_in("admin")
    tab = director.open_tab("/station")
    tab.type("Station name", "Harbor FM")
    tab.type("Time zone", "honol")
    tab.click("Pacific/Honolulu")
    tab.click("Save")

    // It's 09:00 on March 1 in UTC, which is ten hours ahead.
    expect tab.is_visible("At the station, today is Sunday, February 28, 2027.")
    expect director.send(Server.station.about()).next_start == march(1)
    wait(1h)
    about = director.send(Server.station.about())
    expect about.settings.name == "Harbor FM"
    expect about.today == march(1) and about.next_start == march(2)
  })
}

test "a made-up time zone is refused, and so is anyone but a director" {
  play(() => {
    expect move_to(signed_in("admin"), "Mars/Olympus") fails e
      and e.message == "Choose a time zone from the list."
    expect move_to(invited("sam", :scheduler).0, "Europe/Oslo") fails e and e.kind is :forbidden
  })
}

test "a search for a time zone can't be long enough to tie up the server" {
  play(() => {
    presenter = invited("pat").0
    expect presenter.send(Server.station.zones("new york")) == ["America/New_York"]
    search = "é ".repeat(1_000)
    expect presenter.post("/_calls/station/zones", "\{\"search\":\"{search}\"}").status() == 400
  })
}
