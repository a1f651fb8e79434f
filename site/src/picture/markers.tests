// These try every kind at every place on the rope, with every load. laundry.tests measures the
// page. The sizes are written out again here on purpose, so that they share no slip with the code.
import ../rules/rope { Line }
import ../rules/yard { washday_strength }

data Area { left: F64, right: F64, top: F64, bottom: F64 }

fn Area.overlaps(self, other: Area) -> Bool {
  @left < other.right and other.left < @right and @top < other.bottom and other.top < @bottom
}

fn marker_areas(
  kind: Kind,
  line: Line,
  position: Position,
  load: Int,
  has_tag: Bool,
) -> List<Area> {
  x = F64(rope.covered(position, kind.width).middle())
  y = layout.rope_y(line, position, load)
  Markers { badge, tag } = place(kind, position, load, has_tag)
  shown: List<(Spot, F64)> = if has_tag { [(badge, 13.0), (tag, 10.5)] } else { [(badge, 13.0)] }
  shown.map(((spot, half)) => Area {
    left: x + spot.x - 13.0,
    right: x + spot.x + 13.0,
    top: y + spot.y - half,
    bottom: y + spot.y + half,
  })
}

// A garment from the tops of its pins to its hem, as it would be on a level rope.
fn garment_area(kind: Kind, line: Line, position: Position, load: Int) -> Area {
  stretch = rope.covered(position, kind.width)
  y = layout.rope_y(line, position, load)
  Area {
    left: F64(stretch.left),
    right: F64(stretch.right),
    top: y - 11.0,
    bottom: y + cloth.height(kind),
  }
}

// All that a line could show at a position.
fn everything(line: Line, position: Position) -> List<Area> {
  var areas = List<Area>()
  for kind in Kind.all {
    for load in 1..=washday_strength {
      areas.push(garment_area(kind, line, position, load))
      for has_tag in [false, true] {
        areas.append(marker_areas(kind, line, position, load, has_tag))
      }
    }
  }

  areas
}

test "nothing on a line comes within an outline's width of anything on the next" {
  (upper, lower) = each((Line.top, Line.middle), (Line.middle, Line.bottom))
  var lowest = List.filled(rope.span + 1, 0.0), highest = List.filled(rope.span + 1, layout.height)
  for position in 0..rope.length {
    for area in everything(upper, position) {
      for x in columns(area) { lowest[x] = max(lowest[x], area.bottom) }
    }

    for area in everything(lower, position) {
      for x in columns(area) { highest[x] = min(highest[x], area.top) }
    }
  }

  for x in 0..=rope.span { expect lowest[x] + 1.0 < highest[x] }
}

fn columns(area: Area) -> List<Int> {
  left = area.left.to_int_clamped(0, rope.span)
  List.filled_by(area.right.to_int_clamped(0, rope.span) - left + 1, i => left + i)
}

test "a marker touches its own garment, and no other marker on its line" {
  (kind, other) = (each(Kind.all), each(Kind.all))
  room = (Int(kind.width) + other.width) / 2
  for load in Int(kind.weight) + other.weight..=washday_strength {
    tagged = List.filled_by(rope.length, at => marker_areas(other, :top, at, load, true))
    for position in 0..rope.length {
      own = marker_areas(kind, :top, position, load, true)
      expect own.all(it => it.overlaps(garment_area(kind, :top, position, load)))
      expect not own[0].overlaps(own[1])
      for distance in room..=rope.length - room {
        theirs = tagged[rope.reeled(position, distance)]
        expect not own.any(marker => theirs.any(it => it.overlaps(marker)))
      }
    }
  }
}
