// Where the garments that blew away have ended up.
import ./garment { Garment }
import ./yard { Yard }

pub table Perch | whereabouts: Str {
  statue        | "on the general’s sword"
  weathervane   | "flying from the weathervane"
  lamppost      | "warming itself on a lamppost"
  aerial        | "improving someone’s television"
  tree          | "up the plane tree"
  clock         | "holding up the town clock"
  moon          | "hooked on the moon, somehow"
  wire          | "on the telephone wire"
}

pub data Stray { key id: Int, item: Garment, perch: Perch }

// Each perch takes one garment, in the order that they flew, and the wire takes all the rest.
pub fn strays(laundry: Yard) -> List<Stray> {
  // The neighborhood has all that blew away, and nothing else.
  claim result.size == laundry.garments.count(it => it.place is :flown(_, _))
  claim every stray in result {
    laundry.garments.get(stray.id) == stray.item and stray.item.place is :flown(_, _)
  }

  claim every id, item in laundry.garments {
    if item.place is :flown(_, _) { result.any(it => it.id == id) }
  }

  var flights = List<(Int, Int)>()
  for id, item in laundry.garments {
    invariant flights.size == laundry.garments[..id].count(it => it.place is :flown(_, _))
    invariant flights.all(it => 0 <= it.1 < id and laundry.garments[it.1].is_lost())
    invariant every seen in 0..id {
      if laundry.garments[seen].is_lost() { flights.any(it => it.1 == seen) }
    }

    if item.place is :flown(_, tick) { flights.push((tick, id)) }
  }

  in_order = flights.sorted()
  var found = List<Stray>()
  for place, (_, id) in in_order {
    invariant found.size == place and every done in 0..place { found[done].id == in_order[done].1 }

    found.push(Stray {
      id,
      item: laundry.garments[id],
      perch: Perch.all.get(found.size) else :wire,
    })
  }

  found
}

// A sentence for each stray, except that several on the wire share one.
pub fn sightings(lost: [Stray]) -> List<Text> {
  on_wire = lost.count(it => it.perch == :wire)
  if on_wire <= 1 { return lost.map(sighting) }
  lost.filter(it => it.perch != :wire).map(sighting)
    + ["{on_wire} things are {Perch.wire.whereabouts}."]
}

fn sighting(stray: Stray) -> Text {
  kind = stray.item.kind
  subject = if kind.is_a_pair() { "A pair of {kind.name}" } else { "A {kind.name}" }
  "{subject} is {stray.perch.whereabouts}."
}
