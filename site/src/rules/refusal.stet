// Why a garment stays in its basket, or on the line that you wanted to move it from.
import ./garment { Garment, Kind }
import ./rope { Line }
import ./yard { Yard, would_hold }

pub type Refusal =
  | too_heavy(TooHeavy)
  | too_few_pins(TooFewPins)
  | too_windy(TooWindy)
  | no_room(line: Line, kind: Kind)

// The line can't bear it. `spare` is how much more the line can take.
pub data TooHeavy { line: Line, kind: Kind, weight: Int, spare: Int }

pub fn too_heavy(laundry: Yard, item: Garment, line: Line) -> TooHeavy? {
  if laundry.can_bear(item, line) { return none }
  spare = laundry.strength - laundry.load(line)
  TooHeavy { line, kind: item.kind, weight: item.weight(), spare }
}

// The bag has too few pins to hang it in a gust that's on the lines.
pub data TooFewPins { kind: Kind, needed: Int, spare: Int }

pub fn too_few_pins(laundry: Yard, kind: Kind, line: Line) -> TooFewPins? {
  claim (result is none) == would_hold(laundry, kind, line, laundry.spare_pins)
  claim result is none
    or result
      == TooFewPins { kind, needed: laundry.least_pins(kind, line), spare: laundry.spare_pins }

  needed = laundry.least_pins(kind, line)
  if needed <= laundry.spare_pins { return none }
  TooFewPins { kind, needed, spare: laundry.spare_pins }
}

// Its own `pins` are too few for it to be moved into a gust that's on the lines.
pub data TooWindy { line: Line, kind: Kind, needed: Int, pins: Int }

pub fn too_windy(laundry: Yard, item: Garment, line: Line) -> TooWindy? {
  claim (result is none) == would_hold(laundry, item.kind, line, item.pins())

  needed = laundry.least_pins(item.kind, line)
  if needed <= item.pins() { return none }
  TooWindy { line, kind: item.kind, needed, pins: item.pins() }
}
