// A song belongs to one category at most.
import server/scenarios { TestClient }
import ../share/rotation { song }
import ../share/slots { Minute, Slots, all_hours }
import ../share/songs { Song }
import ../share/words { Name }
import ./account { signed_in }
import ./main { play }
import ./setup { Label }

with scenarios

const neon = Song { title: "Neon Summer", artist: "Wren" }

// Songs that only this category has.
fn fillers(name: Str, count: Int) -> List<Song> {
  List.filled_by(count, n => song("{name} {n + 1}"))
}

fn add_hourly(director: TestClient, name: Name, minute: Minute, order: List<Song>) -> Text {
  slots = Slots { hours: all_hours, minutes: [minute] }
  director.send(Server.setup.add(Label { name, color: :blue }, slots, order, none))
}

// Neither repeats daily alone. Together they'd give it 00:00, 08:00 and 16:00 on every day.
test "two categories can't take turns to play a song at the same hours" {
  play(() => {
    (director, others) = (signed_in("admin"), fillers("Gold", 15))
    _ = add_hourly(director, "Power", 5, [neon] + fillers("Power", 15))
    expect add_hourly(director, "Gold", 35, others[..8] + [neon] + others[8..]) fails e
      and e.message == "“Neon Summer” by Wren is in Power."
  })
}
