import ./washing { pass }
import ./wind { Gust }

test "the first to fly gets the first perch, and the wire takes what's left over" {
  var laundry = Yard(0, gusts: [Gust { arrives: 1, top: :breeze }], strength: 9)
  for id in 0..9 {
    laundry.add(:sock, :juno, 0)
    laundry.hang(id, :top)
    laundry.reel(:top, -30)
  }

  // Now they're all on the front strand, and the last one is nearest to the wind.
  laundry.reel(:top, 300)
  pass(edit laundry, 70)
  lost = strays(laundry)
  expect lost.map(it => it.id) == [8, 7, 6, 5, 4, 3, 2, 1, 0]
  expect sightings(lost[6..])
    == ["A sock is hooked on the moon, somehow.", "2 things are on the telephone wire."]
  expect sightings(lost[8..]) == ["A sock is on the telephone wire."]
}
