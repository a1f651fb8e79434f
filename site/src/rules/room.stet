// Finding room on a line for one more garment.
import ./garment { Garment, Kind }
import ./rope { Line }
import ./yard { Yard, at_window }

// The least reeling that brings a wide enough gap to a line's window.
pub fn way_to_room(laundry: Yard, kind: Kind, line: Line) -> Int? {
  claim if result is some(distance) {
    laundry.has_room(kind, line, rope.reeled(at_window, -distance))
      and distance.abs() <= rope.span
      and is_crowded(laundry, kind, line, distance.abs())
  } else {
    is_crowded(laundry, kind, line, rope.span + 1)
  }

  for outward in 0..=rope.span {
    for distance in [outward, -outward] {
      if laundry.has_room(kind, line, rope.reeled(at_window, -distance)) { return distance }
    }
  }

  none
}

// Whether no reeling that's shorter than `limit`, either way, would make room at a line's window.
pub spec fn is_crowded(laundry: Yard, kind: Kind, line: Line, limit: Int) -> Bool {
  every distance in -rope.span..=rope.span {
    distance.abs() >= limit or not laundry.has_room(kind, line, rope.reeled(at_window, -distance))
  }
}

// A gap goes round with its line, just as the laundry does.
pub proof fn reeling_brings_room(garments: [Garment], kind: Kind, line: Line, distance: Int) {
  require -rope.span <= distance <= rope.span
  claim every item in garments {
    item.reeled(line, distance).blocks(kind, line, at_window)
      == item.blocks(kind, line, rope.reeled(at_window, -distance))
  }
}
