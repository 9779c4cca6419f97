// A song or a name is known however it's typed.
import server/scenarios { TestClient }
import ../share/rotation { lettered, titled }
import ../share/songs { Song, thunderstruck }
import ./account { UserName, signed_in }
import ./categories
import ./helpers/names { drawn_backwards, in_use, invite_as, name_of, rename }
import ./helpers/studio { add_category, all_day }
import ./main { play }
import ./people

with scenarios

const gold_songs: List<Song> = [
  thunderstruck,
  Song { title: "Şımarık", artist: "Tarkan" },
  Song { title: "Neon Summer", artist: "Wren" },
] + lettered("GH")

fn with_gold() -> TestClient {
  director = signed_in("admin")
  _ = add_category(director, "Gold", gold_songs, all_day([5]))
  director
}

test "a new category can't have Gold's song in another spelling" {
  again = each(
    Song { ..thunderstruck, artist: "AC / DC" },
    Song { title: "ŞIMARIK", artist: "Tarkan" },
    Song { title: "NeonSummer", artist: "Wren" },
    Song { title: "Neon Summer\u{2800}", artist: "Wren" },
  )
  play(() => {
    expect add_category(with_gold(), "New", lettered("ABCD") + [again], all_day([20])) fails e
      and e.message == "“{again.title}” by {again.artist} is in Gold."
  })
}

test "punctuation still counts, and a song is shown as it was typed" {
  play(() => {
    (director, order) =
      (with_gold(), lettered("ABCD") + [Song { ..thunderstruck, artist: "AC-DC" }])
    _ = add_category(director, "New", order, all_day([20]))
    expect director.send(Server.categories.list()).map(it => it.rotation.songs)
      == [gold_songs, order]
  })
}

test "a category can't have both “İpek” and “ipek”, or be called “Go ld”" {
  play(() => {
    director = with_gold()
    expect add_category(director, "New", titled("A B C İpek ipek"), all_day([20])) fails e
      and e.message == "“ipek” by The Band is in the list twice."
    expect add_category(director, "Go ld", lettered("ABCDE"), all_day([20])) fails e
      and e.message == "There's already a category called Gold."
  })
}

fn with_dee_and_isik() -> TestClient {
  invite_as("Dee", "dee@example.com")
  invite_as("Işık", "isik@example.com")
  signed_in("admin")
}

test "nobody takes a colleague's name in another spelling, or is invited under it" {
  name: UserName = each("D ee", "IŞIK", "Dee\u{2800}", "Dee\u{1}")
  play(() => {
    admin = with_dee_and_isik()
    expect rename(admin, name) fails e and e.message == in_use
    expect invite_as(name) fails e and e.message == in_use
    rename(admin, "Dée")
    expect name_of(admin) == "Dée"
  })
}

test "nobody takes a name that's drawn backwards as a colleague's, or is invited under it" {
  play(() => {
    admin = with_dee_and_isik()
    expect rename(admin, "\u{202e}eeD") fails e and e.message == drawn_backwards
    expect invite_as("\u{202e}eeD") fails e and e.message == drawn_backwards
    expect admin.send(Server.people.list()).map(it => it.name) == ["Admin", "Dee", "Işık"]
  })
}
