// A neighbor's basket, and how far along it is.
import ./day { Day }
import ./garment { Garment, Kind }
import ./neighbor { Neighbor }
import ./sun
import ./yard { Yard }

// A basket with nothing in it would be complete before it came.
pub type Contents = List<Kind> where it.size > 0

pub data Basket { key owner: Neighbor, arrives: Int, wanted_by: Int, kinds: Contents }

// A day's baskets. A garment is matched to its basket by its owner, so nobody has two.
pub type Baskets = List<Basket>
  where every later in 0..it.size {
    every earlier in 0..later { it[earlier].owner != it[later].owner }
  }

// A basket is `short` once nothing more can be done for it, because the rest has blown away.
pub type Status = expected | open | short | complete(tick: Int)

pub fn Basket.garments(self, yard: Yard) -> List<Garment> {
  yard.garments.filter(it => it.owner == @owner)
}

pub fn Basket.status(self, yard: Yard) -> Status {
  claim (result is :complete(_)) == every item in yard.garments {
    if item.owner == @owner { item.place is :folded(_) }
  }

  // Nobody is told that their laundry is done while some of it is damp, outside or gone.
  claim if result is :complete(_) {
    not any item in yard.garments {
      item.owner == @owner and (not item.is_dry() or item.hanging() is not none or item.is_lost())
    }
  }

  // It goes back at the moment when the last of it is folded.
  claim if result is :complete(tick) and not @garments(yard).is_empty() {
    @garments(yard).any(it => it.folded_at() == tick)
      and @garments(yard).all(it => it.place is :folded(at) and at <= tick)
  }

  // A basket is given up only when something of its own is lost, and none of the rest needs work.
  claim (result == :short)
    == (yard.garments.any(it => it.owner == @owner and it.is_lost())
      and yard.garments.all(it => it.owner != @owner or it.place is :folded(_) | :flown(_, _)))

  claim if result is :expected | :open { (result == :open) == (yard.tick >= @arrives) }

  own = @garments(yard)
  if own.all(it => it.folded_at() is not none) {
    return :complete(own.filter_map(it => it.folded_at()).max() else @arrives)
  }

  if own.all(it => it.is_lost() or it.folded_at() is not none) { return :short }
  if yard.tick < @arrives { :expected } else { :open }
}

// The clock shows only minutes, so the whole of the minute that's named is in time.
pub fn Basket.is_late_at(self, tick: Int) -> Bool { tick >= @wanted_by + sun.ticks_a_minute }

pub spec fn kinds_of(garments: [Garment], owner: Neighbor) -> [Kind] {
  garments.filter(it => it.owner == owner).map(it => it.kind)
}

pub spec fn is_back_and_dry(item: Garment) -> Bool { item.place is :folded(_) and item.is_dry() }

// Handling and drying garments doesn't change what anyone owns.
pub proof fn kinds_are_kept(before: [Garment], after: [Garment]) {
  require after.size == before.size
  require every id, was in before { after[id].owner == was.owner and after[id].kind == was.kind }
  claim every owner: Neighbor { kinds_of(after, owner) == kinds_of(before, owner) }

  if before.size > 0 {
    kinds_are_kept(before[..before.size - 1], after[..after.size - 1])
  }
}

// What has come back matches what was handed over only if every piece has.
pub proof fn all_back_or_fewer(garments: [Garment], owner: Neighbor) {
  spec back = kinds_of(garments.filter(is_back_and_dry), owner)
  claim if garments.all(it => it.owner != owner or is_back_and_dry(it)) {
    back == kinds_of(garments, owner)
  } else {
    back.size < kinds_of(garments, owner).size
  }

  if garments.size > 0 { all_back_or_fewer(garments[..garments.size - 1], owner) }
}

// A basket is complete just when everything on its own list is folded and dry.
pub proof fn complete_means_all_back(today: Day, basket: Basket) {
  require today.baskets.has(basket)

  spec back = kinds_of(today.yard.garments.filter(is_back_and_dry), basket.owner)
  claim (basket.status(today.yard) is :complete(_)) == (back == basket.kinds)
  claim if basket.status(today.yard) is :complete(_) { back.size > 0 }

  all_back_or_fewer(today.yard.garments, basket.owner)
}
