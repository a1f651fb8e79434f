// How sun, shade, wind and the drips from above change the water in a garment.
import ./garment { Garment, Hanging, Kind, drip_level }
import ./rope { Line }
import ./sun
import ./wind { Force }

// `drying` is the water that's lost in a tick.
pub table Exposure | drying: Int | label: Str {
  sun              | 4           | "in the sun"
  shade            | 1           | "in the shade"
  drip             | -3          | "under a drip"
}

// The water that falls from a garment. It stops at the first line that has laundry in its way.
pub data Drip { key source: Int, x: Int, lands_on: Line? }

pub fn drips(garments: [Garment]) -> List<Drip> {
  var found = List<Drip>()
  for source, item in garments {
    hanging = item.hanging() else continue
    if not item.is_dripping() { continue }
    x = rope.covered(hanging.position, item.kind.width).middle()
    lands_on = Line.all.first_where(line => {
      hanging.line.is_above(line) and garments.any(other => covers(other, line, x))
    })

    found.push(Drip { source, x, lands_on })
  }

  found
}

fn covers(item: Garment, line: Line, x: Int) -> Bool {
  hanging = item.hanging() else return false
  hanging.line == line and rope.covered(hanging.position, item.kind.width).has(x)
}

pub fn exposure(kind: Kind, hanging: Hanging, falling: [Drip], tick: Int) -> Exposure {
  stretch = rope.covered(hanging.position, kind.width)
  if falling.any(drip => drip.lands_on == hanging.line and stretch.has(drip.x)) { return :drip }
  if sun.lit(hanging.line, tick).has(stretch.middle()) { :sun } else { :shade }
}

// The water that's left after a tick on the line. Wind dries whatever stays on through it.
pub fn water_after(item: Garment, exposed: Exposure, force: Force) -> Int {
  // Only a drip can keep a garment from drying, or make a dry one damp again.
  claim if exposed != :drip { result < item.water or result == 0 }
  claim 0 <= result <= max(item.water, Int(item.kind.soaked))

  most = max(item.water, min(Int(item.kind.soaked), drip_level))
  (item.water - exposed.drying - 2 * Int(force)).clamp(0, most)
}
