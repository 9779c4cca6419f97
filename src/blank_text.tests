// Wherever people have to write something, text that shows nothing is refused. So is a name, a
// title or an artist that sets the direction of its letters.
import calls { CallError, Edit, Seen }
import server/scenarios
import ../share/change { Change }
import ../share/parts { part }
import ../share/rotation { lettered }
import ../share/slots { Slots }
import ../share/songs { Song }
import ./account { UserName }
import ./decisions
import ./helpers/names { drawn_backwards }
import ./helpers/studio { Studio, add_category, all_day, open_small_studio }
import ./main { play }
import ./people
import ./proposals { Basis }
import ./setup { Label }
import ./station { Settings }

with scenarios

table Blank         | text: Str {
  zero_width_space  | "\u{200b}"
  direction_mark    | "\u{200e}"
  soft_hyphen       | "\u{ad}"
  control           | "\u{1}"
  emoji_selector    | "\u{fe0f}"
  hangul_filler     | "\u{3164}"
  empty_braille     | "\u{2800}"
  joiner_and_spaces | " \u{200d}\u{a0}\n"
}

type Blanks = List<Blank> where 1 <= it.size <= 3

type Place =
  | waiver_of_change
  | waiver_of_category
  | waiver_of_slots
  | reason
  | revised_reason
  | note
  | comment
  | added_title
  | added_artist
  | first_song
  | category_name
  | new_category_name
  | station_name
  | own_name
  | invited_name

// Some blank names don't fit their type, so the server refuses them as it reads the call.
fn name_of(text: Str) -> UserName { UserName.of(text) else fail calls.invalid("Enter a name.") }

// Change 1 is waiting, and would make Power repeat daily.
fn write(studio: Studio, place: Place, text: Str) fails CallError {
  (di, sam, power) = (copy studio.di, copy studio.sam, copy studio.ids["Power"])
  (basis, dawn) = (Seen.of(Basis { versions: [1] }), Slots { hours: [5], minutes: [15] })
  label = Label { name: "Power", color: :violet }
  match place {
    :waiver_of_change => studio.approve(1, [text])
    :waiver_of_category =>
      _ = add_category(di, "Gold", lettered("FGHIJK"), all_day([5, 35]), waiver: text)
    :waiver_of_slots => {
      five_a_day = Slots { hours: [1, 2, 3, 4, 5], minutes: [0] }
      di.send(Server.setup.move_slots(power, Seen.of(1), five_a_day, text))
    }
    :reason => _ = sam.send(Server.proposals.send(basis, [part(power, "Y")], text))
    :revised_reason => {
      seen = Seen.of(Basis { versions: [1], revision: 1 })
      sam.send(Server.proposals.revise(1, seen, [part(power, "X")], text))
    }
    :note => di.send(Server.decisions.send_back(1, Seen.of(1), text))
    :comment => sam.send(Server.proposals.comment(1, text))
    :added_title =>
      _ = studio.propose_change("Power", Change { adds: [Song { title: text, artist: "Wren" }] })
    :added_artist =>
      _ = studio.propose_change("Power", Change { adds: [Song { title: "One", artist: text }] })
    :first_song => {
      order = lettered("FG") + [Song { title: text, artist: "Wren" }]
      _ = di.send(Server.setup.add(Label { ..label, name: "Gold" }, dawn, order, none))
    }
    :category_name => _ = add_category(di, text, lettered("FGHIJ"), all_day([5, 35]))
    :new_category_name => {
      _ = di.send(Server.setup.relabel(power, Edit.of(label, Label { ..label, name: text })))
    }
    :station_name => {
      was = di.send(Server.station.about()).settings
      _ = di.send(Server.station.update(Edit.of(was, Settings { ..was, name: text })))
    }
    :own_name => _ = sam.send(Server.account.rename(Edit.of("sam", name_of(text))))
    :invited_name => di.send(Server.people.invite(name_of(text), "new@example.com", :presenter))
  }
}

test "text that shows nothing is refused everywhere" (blanks: Blanks) {
  set_time_limit(2m)
  text = blanks.map(blank => blank.text).join("")
  play(() => {
    studio = open_small_studio()
    _ = studio.propose([("Power", "+X")])
    for place in Place.all {
      expect write(studio, place, text) fails e and (place, e.kind) == (place, :invalid)
    }
  })
}

test "one sign that shows is enough" {
  play(() => {
    studio = open_small_studio()
    _ = studio.propose([("Power", "+X")])
    write(studio, each(Place.all), "\u{200b}÷")
  })
}

type Offset = Int where 0 <= it <= 3

test "only a name, a title or an artist is refused for a direction override" (
  is_right_to_left: Bool,
  at: Offset,
) {
  set_time_limit(2m)
  text = "{"Zed"[..at]}{if is_right_to_left { "\u{202e}" } else { "\u{202d}" }}{"Zed"[at..]}"
  play(() => {
    studio = open_small_studio()
    _ = studio.propose([("Power", "+X")])
    for place in Place.all.filter(it => Int(it) >= Int(Place.added_title)) {
      expect write(studio, place, text) fails e and (place, e.message) == (place, drawn_backwards)
    }

    for place in [Place.comment, :reason, :waiver_of_change] { write(studio, place, text) }
  })
}
