// The six washdays. week.tests plays each of them, to show that it can be won.
import ./basket { Basket, Contents }
import ./day { Plan }
import ./neighbor { Neighbor }
import ./sun { at }
import ./wind { Gust }

pub table Weekday | title: Str  | outlook: Str {
  monday          | "Monday"    | "A quiet day for learning the ropes."
  tuesday         | "Tuesday"   | "Bath day. Mind what hangs under the towels."
  wednesday       | "Wednesday" | "Everyone has stripped their beds, and sheets make good sails."
  thursday        | "Thursday"  | "A fickle wind that picks on one line at a time, and very few pins."
  friday          | "Friday"    | "The whole building’s wash, with a gale after lunch."
  saturday        | "Saturday"  | "Sheets and towels from every window. You’ll need all three lines."
}

pub fn Weekday.next(self) -> Weekday? { Weekday.all.get(Int(self) + 1) }

pub fn Weekday.plan(self) -> Plan {
  claim result.strength == 7

  match self {
    :monday => monday
    :tuesday => tuesday
    :wednesday => wednesday
    :thursday => thursday
    :friday => friday
    :saturday => saturday
  }
}

fn basket_from(owner: Neighbor, arrives: Int, wanted_by: Int, kinds: Contents) -> Basket {
  Basket { owner, arrives, wanted_by, kinds }
}

const monday = Plan {
  pins: 8,
  baskets: [
    basket_from(:okafor, at(8, 0), at(12, 0), [:shirt, :sock, :sock]),
    basket_from(:lindqvist, at(10, 0), at(15, 0), [:towel, :shirt, :sock, :sock]),
    basket_from(:pia, at(12, 0), at(17, 0), [:sheet, :dress, :sock, :sock]),
  ],
  gusts: [
    Gust { arrives: at(11, 15), top: :gust, middle: :breeze },
    Gust { arrives: at(13, 30), top: :gust, middle: :gust, bottom: :breeze },
    Gust { arrives: at(16, 0), top: :gust, middle: :breeze, bottom: :breeze },
  ],
}

const tuesday = Plan {
  pins: 9,
  baskets: [
    basket_from(:rao, at(8, 0), at(12, 30), [:towel, :towel, :sock, :sock]),
    basket_from(:mei, at(8, 45), at(13, 30), [:towel, :dress, :shirt]),
    basket_from(:juno, at(11, 0), at(16, 0), [:trousers, :towel, :shirt, :sock, :sock]),
    basket_from(:okafor, at(13, 0), at(17, 30), [:towel, :towel, :sock, :sock]),
  ],
  gusts: [
    Gust { arrives: at(10, 0), top: :gust, middle: :gust, bottom: :breeze },
    Gust { arrives: at(12, 15), top: :squall, middle: :gust },
    Gust { arrives: at(14, 15), top: :squall, middle: :squall, bottom: :breeze },
    Gust { arrives: at(16, 15), top: :gust, middle: :breeze, bottom: :gust },
  ],
}

const wednesday = Plan {
  pins: 10,
  baskets: [
    basket_from(:pia, at(8, 0), at(12, 30), [:sheet, :sheet, :sock, :sock]),
    basket_from(:lindqvist, at(9, 0), at(13, 30), [:sheet, :shirt, :sock, :sock]),
    basket_from(:mei, at(11, 0), at(15, 30), [:sheet, :sheet, :dress, :sock, :sock]),
    basket_from(:rao, at(13, 0), at(17, 30), [:sheet, :sheet, :trousers, :sock, :sock]),
  ],
  gusts: [
    Gust { arrives: at(9, 30), top: :gust, middle: :gust, bottom: :breeze },
    Gust { arrives: at(12, 0), top: :squall, middle: :gust, bottom: :gust },
    Gust { arrives: at(14, 15), top: :squall, middle: :squall, bottom: :gust },
    Gust { arrives: at(16, 15), top: :gust, middle: :squall, bottom: :breeze },
  ],
}

const thursday = Plan {
  pins: 6,
  baskets: [
    basket_from(:juno, at(8, 0), at(11, 30), [:shirt, :shirt, :sock, :sock]),
    basket_from(:okafor, at(8, 30), at(13, 0), [:dress, :dress, :towel]),
    basket_from(:rao, at(10, 15), at(14, 30), [:shirt, :trousers, :sock, :sock]),
    basket_from(:lindqvist, at(12, 0), at(16, 30), [:sheet, :towel, :sock, :sock]),
    basket_from(:mei, at(13, 30), at(17, 30), [:dress, :shirt, :sock, :sock]),
  ],
  gusts: [
    Gust { arrives: at(9, 0), top: :squall },
    Gust { arrives: at(10, 40), middle: :squall, bottom: :breeze },
    Gust { arrives: at(12, 20), top: :breeze, bottom: :squall },
    Gust { arrives: at(14, 0), top: :gale, middle: :breeze },
    Gust { arrives: at(15, 40), middle: :gale },
  ],
}

const friday = Plan {
  pins: 12,
  baskets: [
    basket_from(:lindqvist, at(8, 0), at(11, 30), [:shirt, :trousers, :sock, :sock]),
    basket_from(:pia, at(8, 0), at(12, 30), [:sheet, :towel, :dress]),
    basket_from(:juno, at(9, 45), at(13, 30), [:shirt, :sock, :sock, :sock, :sock]),
    basket_from(:mei, at(11, 15), at(16, 0), [:sheet, :dress, :sock, :sock]),
    basket_from(:rao, at(12, 30), at(17, 0), [:towel, :shirt, :trousers]),
    basket_from(:okafor, at(13, 45), at(17, 45), [:sheet, :dress, :sock, :sock]),
  ],
  gusts: [
    Gust { arrives: at(9, 20), top: :gust, middle: :gust, bottom: :breeze },
    Gust { arrives: at(11, 0), top: :squall, middle: :gust, bottom: :gust },
    Gust { arrives: at(13, 10), top: :gale, middle: :squall, bottom: :gust },
    Gust { arrives: at(15, 10), top: :gale, middle: :gale, bottom: :squall },
    Gust { arrives: at(17, 0), top: :gust, middle: :breeze, bottom: :breeze },
  ],
}

const saturday = Plan {
  pins: 12,
  baskets: [
    basket_from(:mei, at(8, 0), at(11, 30), [:sheet, :towel, :sock, :sock]),
    basket_from(:rao, at(8, 0), at(12, 30), [:towel, :sheet, :shirt]),
    basket_from(:okafor, at(9, 45), at(13, 45), [:sheet, :towel, :towel]),
    basket_from(:juno, at(11, 15), at(15, 15), [:towel, :sheet, :sock, :sock]),
    basket_from(:pia, at(12, 45), at(16, 45), [:sheet, :sheet, :towel]),
    basket_from(:lindqvist, at(14, 0), at(17, 45), [:sheet, :towel, :sock, :sock]),
  ],
  gusts: [
    Gust { arrives: at(9, 40), top: :gust, middle: :breeze, bottom: :breeze },
    Gust { arrives: at(11, 45), top: :squall, middle: :gust, bottom: :breeze },
    Gust { arrives: at(14, 0), top: :gale, middle: :gust, bottom: :gust },
    Gust { arrives: at(16, 10), top: :squall, middle: :squall, bottom: :breeze },
  ],
}
