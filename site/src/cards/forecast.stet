// The gust that's in sight: when it comes, and how hard it blows on each line.
import icons { Icon }
import ../game
import ../rules/rope { Line }

live headline = match game.gust {
  none => "The air is still"
  some(gust) if game.today.yard.tick >= gust.arrives => "Here it comes!"
  some(gust) => "Wind in {game.seconds_until(gust.arrives)} s"
}

pub view Forecast() {
  <section class="paper forecast" aria-label="Wind">
    <header>
      <h2><Icon name={icons.wind}/>{@headline}</h2>
      if game.missing_pins > 0 {
        <p class="short">"{game.missing_pins.with_noun("pin", "pins")} short"</p>
      } else if game.gust is not none {
        <p>"All secure"</p>
      }
    </header>
    <dl>
      for line in Line.all {
        force = game.today.yard.forecast(line)
        <div class="force-{force.name}"><dt>{line.label}</dt><dd>{force.label}</dd></div>
      }
    </dl>
  </section>
}
