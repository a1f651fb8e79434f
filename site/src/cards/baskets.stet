// A card for each of the day's baskets, with a button for each garment.
import icons { Icon }
import ../game
import ../picture/cloth { Swatch }
import ../rules/basket { Basket, Status }
import ../rules/garment { Garment }
import ../rules/sun

// A click is judged after the last one has been carried out, so the marks look ahead to that.
live next_yard = game.today.after_errand().yard

pub view Baskets() {
  <div class="theirs" role="group" aria-label="Baskets" tabindex="-1">
    for basket in game.today.baskets { <BasketCard basket={basket}/> }
  </div>
}

view BasketCard(basket: Basket) {
  live status = basket.status(game.today.yard)
  live is_overdue = @status == :open and basket.is_late_at(game.today.yard.tick)

  <article
    class="paper basket owner-{basket.owner.name}"
    class.open={@status == :open}
    class.complete={@status is :complete(_)}
    class.overdue={@is_overdue}
  >
    <header>
      <h2>{basket.owner.title}</h2>
      <p>
        if @is_overdue {
          "Was due {sun.clock(basket.wanted_by)}"
        } else {
          {summary(basket, @status)}
        }
      </p>
    </header>
    <div class="contents">
      for id, item in game.today.yard.garments key id {
        if item.owner == basket.owner { <GarmentButton id={id} item={item}/> }
      }
    </div>
  </article>
}

fn summary(basket: Basket, status: Status) -> Text {
  match status {
    :expected => "Comes at {sun.clock(basket.arrives)}"
    :open => "Due by {sun.clock(basket.wanted_by)}"
    :short => "Incomplete"
    :complete(tick) => if basket.is_late_at(tick) { "Returned late" } else { "Returned" }
  }
}

fn label(item: Garment) -> Text {
  match item.place {
    :indoors(_) => "{item.title()}, still indoors"
    :basket => "Hang {item.title()}, weight {item.weight()}"
    :hung(_) => if item.is_dry() { "Take in {item.title()}" } else { "Reel in {item.title()}" }
    :folded(_) => "{item.title()}, folded"
    :flown(_, _) => "{item.title()}, blown away"
  }
}

view GarmentButton(id: Int, item: Garment) {
  live missing = game.today.yard.missing_pins(item)
  live is_too_heavy =
    @next_yard.garments[id].place == :basket and not @next_yard.can_bear(item, game.today.line)
  live trouble = if @missing > 0 {
    ", {@missing.with_noun("pin", "pins")} short"
  } else if @is_too_heavy {
    ", too heavy for the {game.today.line.name} line"
  } else {
    ""
  }

  <button
    id="garment-{id}"
    class="plain"
    class.waiting={item.place == :basket}
    class.ready={item.place is :hung(_) and item.is_dry()}
    class.too-heavy={@is_too_heavy}
    class.at-risk={@missing > 0}
    aria-label="{label(item)}{@trouble}"
    disabled={item.place is not (:basket | :hung(_))}
    on.click={game.choose(id)}
  >
    <span class="picture">
      <Swatch kind={item.kind} owner={item.owner} damp={item.percent_damp()}/>
    </span>
    if @missing > 0 { <span class="mark wanted">"+{@missing}"</span> }
    match item.place {
      :basket => <span class="mark weight"><Icon name={icons.weight}/>"{item.weight()}"</span>
      :folded(_) => <span class="mark folded"><Icon name={icons.check}/></span>
      :flown(_, _) => <span class="mark flown"><Icon name={icons.wind}/></span>
      :hung(_) if item.is_dry() => <span class="mark">"Dry"</span>
      :hung(_) => <span class="mark drying">"{100 - item.percent_damp()}% dry"</span>
      else => {}
    }
  </button>
}
