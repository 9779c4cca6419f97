import ./rotation { five_songs, march, titles_on }

test "new slots carry on from the song that was due" {
  moved = with_slots(five_songs(), Slots { hours: [9], minutes: [0, 20, 40] }, march(2))
  expect titles_on(moved, march(2)) == "DEA"
}
