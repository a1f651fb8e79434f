// A day's work: its baskets, its clock and which window you're at. The parts in day/ have the
// orders that you can give, the errand that a click begins, and the terms of their claims.
import ./basket { Basket, Baskets, kinds_of, kinds_are_kept }
import ./garment { Garment, Hanging, Kind }
import ./neighbor { Neighbor }
import ./refusal { Refusal, TooFewPins }
import ./room { is_crowded, reeling_brings_room, way_to_room }
import ./rope { Direction, Line }
import ./sun
import ./wind { Gusts }
import ./yard { Strength, Yard, at_window, washday_strength }

part day/orders, day/errand, day/handiwork

pub data Plan { pins: Size, baskets: Baskets, gusts: Gusts, strength: Strength = washday_strength }

pub type Day {
  pub readonly baskets: Baskets,
  pub readonly yard: Yard,
  pub readonly line: Line = :top,
  // How far each line has been reeled in all, which is what turns its pulleys.
  reeled: [Int; 3] = [0; 3],
  errand: Errand? = none,
  // Each time that a gust came while room was being made for a garment, and kept it in its basket.
  pub readonly late_refusals: List<TooFewPins> = [],
}
  // A neighbor's garments are just those that their basket lists, whatever has become of them.
  claim every basket in @baskets { kinds_of(@yard.garments, basket.owner) == basket.kinds }
  claim every item in @yard.garments {
    any basket in @baskets { basket.owner == item.owner }
  }
  // An errand goes the short way round, so it can always be finished in one pull.
  claim if @errand is some(errand) { -rope.span <= errand.distance <= rope.span }
  // An errand for a garment that's hanging ends with it at the window.
  claim if @errand is some(errand) {
    0 <= errand.id < @yard.garments.size
      and if @yard.garments[errand.id].place is :hung(hanging) {
        hanging.line == errand.line and rope.reeled(hanging.position, errand.distance) == at_window
      }
  }
  // A line that could bear a garment when you clicked it still can when it has made room.
  claim if @errand is some(errand) and errand.purpose == :hang {
    0 <= errand.id < @yard.garments.size and @yard.can_bear(@yard.garments[errand.id], errand.line)
  }

pub fn Day.new(plan: Plan) -> Day {
  claim result.baskets == plan.baskets and result.yard.gusts == plan.gusts
  claim result.yard.strength == plan.strength
  claim result.yard.spare_pins == plan.pins and result.yard.tick == 0
  claim every item in result.yard.garments {
    item.water == item.kind.soaked and item.place is :indoors(_) | :basket
  }

  var laundry = Yard(plan.pins, gusts: plan.gusts, strength: plan.strength)
  for basket in plan.baskets {
    for kind in basket.kinds { laundry.add(kind, basket.owner, basket.arrives) }
  }

  Day { baskets: plan.baskets, yard: laundry }
}

pub fn Day.is_over(self) -> Bool {
  // Before sunset, the day goes on for just as long as any garment still needs you.
  claim result
    == (@yard.tick >= sun.sunset
      or every item in @yard.garments { item.place is :folded(_) | :flown(_, _) })

  @yard.tick >= sun.sunset or @baskets.all(it => it.status(@yard) is :short | :complete(_))
}

pub fn Day.advance(edit self) {
  spec before = old @yard
  claim identical(self, Day { ..old self, yard: @yard }) and @yard.gusts == before.gusts
  claim @yard.strength == before.strength
  claim if (old self).is_over() { identical(@yard, before) } else { @yard.tick == before.tick + 1 }
  claim @yard.garments.size == before.garments.size and @yard.spare_pins == before.spare_pins

  // While the clock runs, what's hanging stays put unless the pull exceeds the grip. All that
  // happens to the rest is that it's handed over.
  claim (old self).is_over() or every id, was in before.garments {
    now = @yard.garments[id]
    match was.place {
      :hung(hanging) if wind.pull(was.kind, before.wind_on(hanging)) > wind.grip(hanging.pins) =>
        now.place == :flown(hanging, before.tick)
      :hung(_) => now.place == was.place
      :indoors(until) if until <= @yard.tick => now == Garment { ..was, place: :basket }
      else => now == was
    }
  }

  if not @is_over() { @yard.advance() }
  proof kinds_are_kept(old @yard.garments, @yard.garments)
}

pub fn Day.distance_reeled(self, line: Line) -> Int { @reeled[Int(line)] }

pub fn Day.go_to(edit self, line: Line) {
  claim identical(self, Day { ..old self, line })

  @line = line
}

fn Day.reel(edit self, line: Line, distance: Int) {
  proved require @errand is none
  claim @yard.garments == (old @yard.garments).map(it => it.reeled(line, distance))
  claim every other: Line {
    turned(old self, self, other) == if other == line { distance } else { 0 }
  }

  @yard.reel(line, distance)
  @reeled[Int(line)] += distance
  proof kinds_are_kept(old @yard.garments, @yard.garments)
}
