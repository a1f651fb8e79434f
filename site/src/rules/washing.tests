// The setups and questions that the rules' tests share.
import ./basket { Basket }
import ./day { Day, Plan }
import ./garment { Kind }
import ./wind { Gust }
import ./yard { Strength, Yard }

// A day with one basket, which is there from the start.
pub fn day_with(kinds: [Kind], pins: Size = 5, gusts: [Gust] = [], strength: Strength = 7) -> Day {
  baskets = [Basket { owner: :pia, arrives: 0, wanted_by: 900, kinds }]
  Day(Plan { pins, baskets, gusts, strength })
}

// A day or a yard.
pub trait Ticking { tick_once(edit self) }

pub Day is Ticking {
  fn tick_once(edit self) { @advance() }
}

pub Yard is Ticking {
  fn tick_once(edit self) { @advance() }
}

pub fn pass<T: Ticking>(edit clocked: T, ticks: Int) {
  for _ in 0..ticks { clocked.tick_once() }
}

// How far round its loop each hanging garment is.
pub fn positions(laundry: Yard) -> List<Int> {
  laundry.garments.filter_map(it => it.hanging()).map(it => Int(it.position))
}
