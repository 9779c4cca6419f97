// A director brings back a retired category.
import calls { Edit, ExportCall, Seen }
import tasks
import time
import server/scenarios { kill, start, wait }
import ../share/rotation { lettered, march, song, titled }
import ../share/slots { Slots, clock_time }
import ../share/words { Note }
import ./account { joined }
import ./decisions
import ./helpers/earlier_release { play_saved_studio }
import ./helpers/studio { Studio, add_category, all_day, open_studio }
import ./history
import ./main { play }
import ./people { invited }
import ./setup { Comeback, Label }
import ./station

with scenarios

fn Studio.comeback(self, name: Str, waiver: Note? = none) -> ExportCall<()> {
  starts = @di.send(Server.station.about()).next_start
  seen = Seen.of(Comeback { version: @category(name).version, starts })
  Server.setup.bring_back(@ids[name], seen, waiver)
}

fn Studio.bring_back(self, name: Str, waiver: Note? = none) { @di.send(@comeback(name, waiver)) }

// What plays at each of these times on a day in March, with a dash for nothing.
fn Studio.heard(self, day: time.Day, times: Str) -> Text {
  entries = @log(day)
  times.words()
    .list()
    .map(
      at => Text(
        entries.first_where(it => clock_time(it.hour, it.minute) == at)?.song.title else "-"
      )
    )
    .join(" ")
}

fn Studio.causes(self, name: Str) -> List<history.Cause> {
  @sam.send(Server.history.of_category(@ids[name])).map(entry => entry.cause)
}

fn Studio.expect_refusal(self, name: Str, refusal: Str, waiver: Note? = none) {
  (category, causes, tomorrow) = (@category(name), @causes(name), @log(3))
  expect @bring_back(name, waiver) fails e and e.message == refusal
  expect @category(name) == category and @causes(name) == causes and @log(3) == tomorrow
}

test "if it's brought back on the day that it was retired, listeners notice nothing" {
  play(() => {
    studio = open_studio()
    logs = List.filled_by(15, n => studio.log(2 + n))
    studio.retire("New")
    expect studio.heard(3, "06:20") == "-"
    wait(1h)
    studio.bring_back("New")
    expect studio.heard(3, "06:20 07:20") == "N5 N6"
    expect List.filled_by(15, n => studio.log(2 + n)) == logs
  })
}

test "it goes on from the song that was due, and the days that it missed stay as they were" {
  play(() => {
    studio = open_studio()
    studio.retire("Power")
    wait(72h)
    logs = List.filled_by(5, n => studio.log(1 + n))
    studio.bring_back("Power")
    expect studio.heard(6, "00:00 00:30") == "P4 P5" and studio.heard(7, "00:00") == "P2"
    expect List.filled_by(5, n => studio.log(1 + n)) == logs
    expect studio.heard(each(3, 4, 5), "00:00") == "-"
  })
}

test "it has a change that was approved, but hadn't started" {
  play(() => {
    studio = open_studio()
    studio.approve(studio.propose([("Current", "+Fresh -C10")]))
    studio.retire("Current")
    wait(168h)
    studio.bring_back("Current")
    expect studio.heard(10, "00:10 00:40") == "Fresh C11"
    expect not studio.log(10).any(entry => entry.song.title == "C10")
  })
}

test "a waiting proposal needs a fresh projection, and a returned one can be revised" {
  play(() => {
    studio = open_studio()
    (waiting, returned) = (studio.propose([("New", "+Fresh -N1")]), studio.propose([("New", "+X")]))
    studio.retire("New")
    studio.di.send(Server.decisions.send_back(returned, Seen.of(1), "It's gone"))
    wait(48h)
    studio.bring_back("New")
    expect studio.approve(waiting) fails e and e.message.contains("fresh projection")
    studio.di.send(Server.decisions.refresh(waiting))
    studio.approve(waiting)
    expect studio.heard(5, "06:20 09:20") == "N5 Fresh" and studio.heard(4, "06:20") == "-"

    studio.revise(returned, [("New", "+X -N6")])
    studio.approve(returned)
    expect studio.causes("New") == [:proposal(2), :proposal(1), :brought_back, :set_up]
  })
}

test "it's refused while another category has its name" {
  play(() => {
    var studio = open_studio()
    studio.retire("Recurrent")
    studio.ids["RECURRENT"] =
      add_category(studio.di, "RECURRENT", titled("X1 X2 X3 X4 X5"), all_day([55]))
    studio.expect_refusal("Recurrent", "There's already a category called RECURRENT.")
    renamed =
      Edit.of(Label { name: "RECURRENT", color: :violet }, Label { name: "Gold", color: :violet })
    _ = studio.di.send(Server.setup.relabel(studio.ids["RECURRENT"], renamed))
    studio.bring_back("Recurrent")
    expect studio.heard(3, "00:05 00:55") == "R4 X1"
  })
}

test "it's refused while another has one of its slots or songs, but not once that's retired" {
  play(() => {
    var studio = open_studio()
    studio.retire("Power")
    studio.ids["Dawn"] =
      add_category(studio.di, "Dawn", titled("X1 X2"), Slots { hours: [5], minutes: [30] })
    studio.approve(studio.propose([("New", "+p2 -N1")]))
    studio.expect_refusal("Power", "Some of those slots belong to Dawn.", waiver: "Please")
    studio.retire("Dawn")
    studio.expect_refusal("Power", "“P2” by The Band is in New.", waiver: "Please")
    studio.approve(studio.propose([("New", "+N1 -p2")]))
    studio.ids["POWER"] = add_category(studio.di, "POWER", titled("P1 P2 P3 P4 P5"), all_day([55]))
    studio.retire("POWER")
    studio.bring_back("Power")
    expect studio.heard(3, "00:00 00:55") == "P4 -"
  })
}

test "one that repeats daily needs a new waiver, and no other keeps one" {
  play(() => {
    studio = open_studio()
    studio.approve(studio.propose([("Power", "+X")]), ["Launch week"])
    studio.retire("Power")
    studio.expect_refusal(
      "Power",
      "Songs in Power would repeat at the same hours every day, so this needs your written waiver.",
      waiver: each(none, "\u{200b}"),
    )
    studio.retire("New")
    for name in ["Power", "New"] { studio.bring_back(name, "One more week") }
    expect studio.waivers_in_history("Power") == ["One more week", "Launch week"]
    expect studio.waivers_in_history("New").is_empty()
  })
}

test "only a director can bring one back, and only if it's retired" {
  play(() => {
    studio = open_studio()
    studio.retire("Power")
    for other in [copy studio.sam, joined("pat")] {
      expect other.send(studio.comeback("Power")) fails e and e.kind is :forbidden
    }

    expect studio.causes("Power") == [:set_up]
    studio.expect_refusal("Current", "Current isn't retired.")
  })
}

test "if two directors bring it back at the same moment, its history shows that once" {
  play(() => {
    studio = open_studio()
    studio.retire("Power")
    calls = [studio.comeback("Power"), studio.comeback("Power")]
    directors = [copy studio.di, invited("al", :director).0]
    simulate(only: [], () => {
      replies = tasks.map_index(2, i => directors[i].post_call(calls[i]))
      expect replies.count(reply => reply.status() < 300) == 1
      expect studio.causes("Power") == [:brought_back, :set_up]
    })
  })
}

test "a request that arrives late can't undo a later retirement or comeback, or change the day" {
  play(() => {
    studio = open_studio()
    studio.retire("Power")
    late = studio.comeback("Power")
    studio.bring_back("Power")
    expect studio.di.send(Server.setup.retire(studio.ids["Power"], Seen.of(1))) fails e
      and e.code == "changed_elsewhere"
    studio.retire("Power")
    expect studio.di.send(late) fails e and e.code == "changed_elsewhere"

    yesterdays = studio.comeback("Power")
    wait(24h)
    expect studio.di.send(yesterdays) fails e and e.code == "changed_elsewhere"
  })
}

test "if the server stops partway, it's back with a line in its history, or neither" {
  play(() => {
    studio = open_studio()
    studio.retire("Power")
    comeback = studio.comeback("Power")
    _ = simulate(() => studio.di.post_call(comeback))
    is_back = studio.category("Power").ends is none
    expect studio.causes("Power").size == if is_back { 2 } else { 1 }
    expect studio.heard(3, "00:00") == if is_back { "P4" } else { "-" }
  })
}

// ## From an earlier release

test "one that was retired before this release comes back, any number of times" {
  play_saved_studio(
    db => {
      _ = db.categories.update("Power", it => it.ends = march(3))
      db.last_start = march(3)
    },
    studio => {
      wait(72h)
      studio.bring_back("Power")
      wait(24h)
      studio.retire("Power")
      wait(48h)
      studio.bring_back("Power")
      kill()
      start([])
      expect List.filled_by(8, n => studio.heard(2 + n, "00:00")).join(" ") == "P1 - - - P4 - - P2"
    },
  )
}

test "it keeps two spellings of a song, but can't go back to sharing one with another category" {
  play_saved_studio(
    db => db.set_up("Old", [55], lettered("ABCa") + [song("P5")]),
    studio => {
      studio.retire("Old")
      studio.expect_refusal("Old", "“P5” by The Band is in Power.")
      studio.approve(studio.propose([("Power", "+X -P5")]))
      studio.bring_back("Old")
      expect studio.heard(3, "00:55 01:55 02:55 03:55 04:55") == "P5 A B C a"
    },
  )
}
