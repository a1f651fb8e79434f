// Where the garments that blew away have ended up.
import ./garment { Garment }
import ./yard { Yard }

pub table Perch | whereabouts: Str {
  statue        | "on the general’s sword"
  weathervane   | "flying from the weathervane"
  lamppost      | "warming itself on a lamppost"
  aerial        | "improving someone’s television"
  tree          | "up the plane tree"
  clock         | "holding up the town clock"
  moon          | "hooked on the moon, somehow"
  wire          | "on the telephone wire"
}

pub data Stray { key id: Int, item: Garment, perch: Perch }

// Each perch takes one garment, in the order that they flew, and the wire takes all the rest.
pub fn strays(laundry: Yard) -> List<Stray> {
  var flights = List<(Int, Int)>()
  for id, item in laundry.garments {
    if item.place is :flown(_, tick) { flights.push((tick, id)) }
  }

  var found = List<Stray>()
  for (_, id) in flights.sorted() {
    found.push(Stray {
      id,
      item: laundry.garments[id],
      perch: Perch.all.get(found.size) else :wire,
    })
  }

  found
}

// A sentence for each stray, except that several on the wire share one.
pub fn sightings(lost: [Stray]) -> List<Text> {
  on_wire = lost.count(it => it.perch == :wire)
  if on_wire <= 1 { return lost.map(sighting) }
  lost.filter(it => it.perch != :wire).map(sighting)
    + ["{on_wire} things are {Perch.wire.whereabouts}."]
}

fn sighting(stray: Stray) -> Text {
  kind = stray.item.kind
  subject = if kind == :trousers { "A pair of trousers" } else { "A {kind.name}" }
  "{subject} is {stray.perch.whereabouts}."
}
