// How well a day went.
import ./day { Day }

pub type Stars = Int where 0 <= it <= 3

pub data Score { baskets: Int, returned: Int = 0, late: Int = 0, lost_garments: Int = 0 }

pub fn Score.of(today: Day) -> Score {
  claim result.baskets == today.baskets.size
  claim result.lost_garments == today.yard.garments.count(it => it.place is :flown(_, _))
  claim result.returned == today.baskets.count(it => it.status(today.yard) is :complete(_))
  claim result.late == today.baskets.count(it => {
    it.status(today.yard) is :complete(tick) and it.is_late_at(tick)
  })

  lost_garments = today.yard.garments.count(it => it.is_lost())
  var score = Score { baskets: today.baskets.size, lost_garments }
  for basket in today.baskets {
    :complete(tick) = basket.status(today.yard) else continue
    score.returned += 1
    if basket.is_late_at(tick) { score.late += 1 }
  }

  score
}

// There's a star for returning half of the baskets, two for all, and three if none was late.
pub fn Score.stars(self) -> Stars {
  if 2 * @returned < @baskets { return 0 }
  if @returned < @baskets { return 1 }
  if @late > 0 { 2 } else { 3 }
}
