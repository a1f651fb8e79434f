// The end of a day: which baskets went home, and where the rest of the laundry is now.
import ../game
import ../picture/people { Hamper, Portrait }
import ../picture/skyline { Skyline }
import ../rules/basket { Basket }
import ../rules/score { Score }
import ../rules/strays { Stray }
import ../rules/sun
import ./stars { StarRow }

pub view Evening() {
  live result = Score.of(game.today)
  live lost = strays.strays(game.today.yard)

  <div class="dusk">
    // The focus comes here and not to a button, where a key that's still being pressed would land.
    <header tabindex="-1" autofocus>
      <h1>"{game.weekday.title} evening" <StarRow earned={@result.stars()}/></h1>
      <p>{tally(@result)}</p>
    </header>
    <Skyline strays={@lost}/>
  </div>
  <div class="street">
    <nav aria-label="What next">
      <button on.click={game.leave()}>"Choose a day"</button>
      <button on.click={game.begin(game.weekday)}>"Play {game.weekday.title} again"</button>
      if game.weekday.next() is some(tomorrow) {
        <button class="primary" on.click={game.begin(tomorrow)}>"On to {tomorrow.title}"</button>
      }
    </nav>
    <ul>
      for basket in game.today.baskets {
        <Outcome basket={basket} lost={@lost.filter(it => it.item.owner == basket.owner)}/>
      }
    </ul>
  </div>
}

fn tally(result: Score) -> Text {
  late = if result.late > 0 { ", {result.late} of them late" } else { "" }
  losses = match result.lost_garments {
    0 => "Not so much as a sock got away."
    1 => "One garment now decorates the neighborhood."
    else => "{result.lost_garments} garments now decorate the neighborhood."
  }

  "You returned {result.returned} of {result.baskets} baskets{late}. {losses}"
}

view Outcome(basket: Basket, lost: [Stray]) {
  live status = basket.status(game.today.yard)
  live folded = basket.garments(game.today.yard).count(it => it.place is :folded(_))
  live unfinished = basket.kinds.size - @folded - lost.size

  <li class.returned={@status is :complete(_)}>
    <svg viewBox="-58 -78 112 80" aria-hidden="true">
      <g transform="translate(18 0)">
        <Portrait
          owner={basket.owner}
          mood={if @status is :complete(_) { :delighted } else { :sorry }}
        />
      </g>
      <g transform="translate(-28 -1)"><Hamper owner={basket.owner} layers={@folded}/></g>
    </svg>
    <h2>{basket.owner.title}</h2>
    if @status is :complete(tick) {
      <strong>"Returned at {sun.clock(tick)}"</strong>
      <p>
        if basket.is_late_at(tick) {
          "It was due by {sun.clock(basket.wanted_by)}."
        } else {
          "You’re given {basket.owner.gift}."
        }
      </p>
    } else {
      <strong>"{@folded} of {basket.kinds.size} back and dry"</strong>
      for sighting in strays.sightings(lost) { <p>{sighting}</p> }
      if @unfinished > 0 { <p>"The sun set with {@unfinished} still to do."</p> }
    }
  </li>
}
