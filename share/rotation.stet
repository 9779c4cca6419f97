// Which song plays in which slot. The charts, the log and the server's rules all go by this file.
import time { Date }
import ./slots { Hour, Minute, Slots }
import ./songs { Song }

pub const max_songs = 500

pub type Order = List<Song> where 1 <= it.size <= max_songs, "A category has from 1 to 500 songs."

// A category's songs go round and round through its slots. The song at position `first` takes the
// first slot on the day that it `starts`.
pub data Rotation { slots: Slots, songs: Order, starts: Date, first: Int = 0 }
  where 0 <= first < songs.size

// A slot, and the position in the order of the song that fills it.
pub data Play { hour: Hour, minute: Minute, position: Int }

// The position of the song in one of a day's slots, which are counted from 0.
pub fn Rotation.position_at(self, day: Date, slot: Size) -> Int {
  claim never panics
  claim 0 <= result < @songs.size

  slots_before = time.days_between(@starts, day) * @slots.per_day() + slot
  (@first + slots_before).floor_mod(@songs.size)
}

// The song that a time of day gets, or none if there's no slot then.
pub spec fn Rotation.song_at(self, day: Date, hour: Int, minute: Int) -> Song? {
  claim (result is not none) == @slots.has(hour, minute)

  earlier_hours = try @slots.hours.find_where(it => it == hour)
  place = try @slots.minutes.find_where(it => it == minute)
  @songs[@position_at(day, earlier_hours * @slots.per_hour() + place)]
}

pub fn Rotation.plays_on(self, day: Date) -> List<Play> {
  // Every slot gets a song, and there are no other plays.
  claim every hour in @slots.hours {
    every minute in @slots.minutes {
      any play in result { play.hour == hour and play.minute == minute }
    }
  }

  claim every play in result {
    @slots.has(play.hour, play.minute) and 0 <= play.position < @songs.size
  }

  // Each play is later than those before it, so no slot gets two.
  claim every j in 0..result.size {
    every i in 0..j { is_earlier(result[i], result[j]) }
  }

  // The songs are in the category's order.
  claim result.size == @slots.per_day()
  claim every i in 0..result.size { result[i].position == @position_at(day, i) }
  claim every play in result {
    @song_at(day, play.hour, play.minute) == @songs[play.position]
  }

  var plays = List<Play>()
  for done, hour in @slots.hours {
    for place, minute in @slots.minutes {
      invariant every play in plays {
        play.hour < hour
          or (play.hour == hour and place > 0 and play.minute <= @slots.minutes[place - 1])
      }

      prove plays.size == done * @slots.per_hour() + place
      prove @slots.hours.find_where(it => it == hour) == done
      prove @slots.minutes.find_where(it => it == minute) == place
      plays.push(Play { hour, minute, position: @position_at(day, plays.size) })
    }
  }

  plays
}

spec fn is_earlier(a: Play, b: Play) -> Bool {
  a.hour < b.hour or (a.hour == b.hour and a.minute < b.minute)
}

// The song in a day's first slot.
pub spec fn Rotation.opener(self, day: Date) -> Song { @songs[@position_at(day, 0)] }

pub spec fn Rotation.after(self, position: Int) -> Int {
  if position == @songs.size - 1 { 0 } else { position + 1 }
}

// No song is skipped or played twice, from one slot to the next or at midnight.
pub proof fn keeps_order(rotation: Rotation, day: Date, slot: Int, next_day: Date) {
  require 0 <= slot < rotation.slots.per_day() and time.days_between(day, next_day) == 1

  spec next = if slot + 1 < rotation.slots.per_day() {
    rotation.position_at(day, slot + 1)
  } else {
    rotation.position_at(next_day, 0)
  }

  claim next == rotation.after(rotation.position_at(day, slot))
}
