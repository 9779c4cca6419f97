// Made-up categories, for a director who wants to try the app before entering their own.
import ../../share/colors { Color }
import ../../share/slots { Hours, Minutes, Slots, all_hours }
import ../../share/songs { Song }
import ../../share/words { Name, Note }
import ../../src/setup { Label }

data Sample {
  name: Name,
  color: Color,
  hours: Hours = all_hours,
  minutes: Minutes,
  size: Int,
  waiver: Note? = none,
}

const samples: List<Sample> = [
  Sample { name: "Power", color: :violet, minutes: [0, 30], size: 5 },
  Sample { name: "Current", color: :blue, minutes: [10, 40], size: 13 },
  Sample { name: "New Music", color: :teal, hours: all_hours[6..], minutes: [20], size: 7 },
  Sample { name: "Recurrent", color: :green, minutes: [5, 35, 50], size: 23 },
  Sample { name: "Gold", color: :brown, minutes: [15, 45], size: 32 },
  Sample {
    name: "After Hours",
    color: :navy,
    hours: all_hours[..6],
    minutes: [20],
    size: 6,
    waiver: "The overnight show has one signature song for each hour, so these repeats are on purpose.",
  },
]

const openings = "Paper|Neon|Slow|Golden|Borrowed|Electric|Midnight|Wild|Quiet|Northern|Silver"

const endings =
  "Satellites|Summer|Highway|Hearts|Weather|Static|Harbor|Fire|Daydream|Rivers|Motel|Lights|Echoes"

const artists = "Mara Vale|The Low Tides|Juno Park|Okoro|Glass Arcade|Nina Solberg|Teo & the Kites|Dahlia Rue|Cassette Club|Imani Cole|Fox Hollow|Ravi Lune|The Night Buses|Wren|Sofia Marín|Blue Atlas|Kit Mercer"

// The lists have 11 and 13 words, so the first 143 titles are all different.
fn made_up_song(number: Int) -> Song {
  Song { title: "{pick(openings, number)} {pick(endings, number)}", artist: pick(artists, number) }
}

fn pick(choices: Str, number: Int) -> Text {
  listed = choices.split('|').list()
  listed[number % listed.size]
}

// Sets them up with the calls that the director's own form makes.
pub fn load() {
  var used = 0
  for sample in samples {
    order = List.filled_by(sample.size, number => made_up_song(used + number))
    slots = Slots { hours: sample.hours, minutes: sample.minutes }
    _ = await Server.setup.add(
      Label { name: sample.name, color: sample.color },
      slots,
      order,
      sample.waiver,
    )
    used += sample.size
  }
}
