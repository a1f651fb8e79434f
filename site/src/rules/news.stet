// What has happened between two moments of a day.
import ./basket { Basket }
import ./day { Day }
import ./neighbor { Neighbor }
import ./refusal { TooFewPins }
import ./rope { Line }

// A pulley clicks each time that this much rope has run through it.
const rope_per_click = 40

pub type News =
  | arrived(Neighbor)
  | returned(Neighbor)
  | refused(TooFewPins)
  | gust_seen
  | gust_struck
  | flew
  | dried
  | pinned
  | reeled

pub fn between(before: Day, after: Day) -> List<News> {
  (was, now) = (before.yard, after.yard)
  var found = after.baskets.filter_map(it => of_basket(it, before, after))
  for shortage in after.late_refusals[before.late_refusals.size..] {
    found.push(:refused(shortage))
  }

  if now.gust() is some(gust) {
    if was.gust() != gust { found.push(:gust_seen) }
    if was.tick < gust.arrives <= now.tick { found.push(:gust_struck) }
  }

  if now.garments.count(it => it.is_lost()) > was.garments.count(it => it.is_lost()) {
    found.push(:flew)
  }

  if now.garments.count(it => it.is_dry()) > was.garments.count(it => it.is_dry()) {
    found.push(:dried)
  }

  if now.spare_pins != was.spare_pins { found.push(:pinned) }
  if clicks(after) != clicks(before) { found.push(:reeled) }
  found
}

fn of_basket(basket: Basket, before: Day, after: Day) -> News? {
  match (basket.status(before.yard), basket.status(after.yard)) {
    (:expected, :open) => News.arrived(basket.owner)
    (:open, :complete(_)) => News.returned(basket.owner)
    else => none
  }
}

fn clicks(today: Day) -> List<Int> {
  Line.all.map(line => today.distance_reeled(line).floor_div(rope_per_click))
}
