// The first screen, which says what the game is and offers the days of the week.
import icons { Icon }
import ../game
import ../rules/week { Weekday }
import ../saved
import ./stars { StarRow }

pub view Welcome() {
  <header class="paper welcome">
    <h1>"Lines Across the Courtyard"</h1>
    <p>
      "The whole building has laundry to dry. You have three lines, one patch of sun and too few pins."
    </p>
    <p class="try">
      <Icon name={icons.move_horizontal}/>"Drag a line, and everything on it goes round."
    </p>
    <button class="primary" autofocus on.click={game.begin(saved.suggested_day)}>
      "Start {saved.suggested_day.title}"
    </button>
  </header>
}

pub view Week() {
  <nav class="theirs" aria-label="Washdays">
    for weekday in Weekday.all {
      plan = weekday.plan()
      <button class="plain paper weekday" id="play-{weekday.name}" on.click={game.begin(weekday)}>
        <strong>{weekday.title}</strong>
        <StarRow earned={saved.stars(weekday)}/>
        <span class="outlook">{weekday.outlook}</span>
        <small>"{plan.baskets.size} baskets, {plan.pins} pins"</small>
      </button>
    }
  </nav>
}
