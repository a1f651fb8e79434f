fn hung(kind: Kind, line: Line, position: rope.Position) -> Garment {
  Garment {
    kind,
    owner: :pia,
    water: kind.soaked,
    place: :hung(Hanging { line, position, pins: 1 }),
  }
}

fn exposures(garments: [Garment]) -> List<Exposure> {
  garments.filter_map(it => exposure(it.kind, try it.hanging(), drips(garments), 0))
}

test "a garment is in the sun if its middle is, on either strand" {
  expect exposures([239, 240, 720, 721].map(position => hung(:shirt, :top, position)))
    == [:shade, :sun, :sun, :shade]
}

test "a towel drips on what's below it, even in the sun, and not on what's above or beside it" {
  towel = hung(:towel, :middle, 400)
  others = [hung(:shirt, :top, 400), hung(:shirt, :bottom, 438), hung(:sock, :bottom, 384)]
  expect exposures([towel] + others) == [:sun, :sun, :drip, :sun]
}

test "a shirt shelters the sock beneath it" {
  (towel, sock) = (hung(:towel, :top, 100), hung(:sock, :bottom, 100))
  expect exposures([towel, sock]) == [:shade, :drip]
  expect exposures([towel, hung(:shirt, :middle, 860), sock]) == [:shade, :drip, :shade]
}

test "a towel stops dripping before it's dry" {
  towel = hung(:towel, :top, 100)
  expect drips([Garment { ..towel, water: 801 }]) == [Drip { source: 0, x: 100, lands_on: none }]
  expect drips([Garment { ..towel, water: 800 }]).is_empty()
}

test "sun dries four times as fast as shade, wind helps, and a drip undoes the work" {
  sock = Garment { ..hung(:sock, :top, 0), water: 100 }
  expect Exposure.all.map(exposed => water_after(sock, exposed, :calm)) == [96, 99, 103]
  expect water_after(sock, :sun, :squall) == 90
}

test "a garment gets no drier than dry, and no wetter than soaked" {
  sock = hung(:sock, :top, 0)
  expect water_after(sock, :drip, :calm) == 480
  expect water_after(Garment { ..sock, water: 2 }, :sun, :gale) == 0
}
