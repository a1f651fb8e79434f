// A neighbor's basket, and how far along it is.
import ./garment { Garment, Kind }
import ./neighbor { Neighbor }
import ./sun
import ./yard { Yard }

pub data Basket { key owner: Neighbor, arrives: Int, wanted_by: Int, kinds: List<Kind> }

// A basket is `short` once nothing more can be done for it, because the rest has blown away.
pub type Status = expected | open | short | complete(tick: Int)

pub fn Basket.garments(self, yard: Yard) -> List<Garment> {
  yard.garments.filter(it => it.owner == @owner)
}

pub fn Basket.status(self, yard: Yard) -> Status {
  claim (result is :complete(_)) == every item in yard.garments {
    if item.owner == @owner { item.place is :folded(_) }
  }

  // Nobody is told that their laundry is done while some of it is damp, outside or gone.
  claim if result is :complete(_) {
    not any item in yard.garments {
      item.owner == @owner and (not item.is_dry() or item.hanging() is not none or item.is_lost())
    }
  }

  own = @garments(yard)
  if own.all(it => it.folded_at() is not none) {
    return :complete(own.filter_map(it => it.folded_at()).max() else @arrives)
  }

  if own.all(it => it.is_lost() or it.folded_at() is not none) { return :short }
  if yard.tick < @arrives { :expected } else { :open }
}

// The clock shows only minutes, so the whole of the minute that's named is in time.
pub fn Basket.is_late_at(self, tick: Int) -> Bool { tick >= @wanted_by + sun.ticks_a_minute }
