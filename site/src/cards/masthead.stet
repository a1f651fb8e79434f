// The title and the clock.
import icons { Icon }
import ../game
import ../rules/sun

pub view Masthead() {
  live tick = game.today.yard.tick

  <header class="paper masthead">
    <h1>"Lines Across the Courtyard"</h1>
    <p role="timer">"{game.weekday.title} " <strong>{sun.clock(@tick)}</strong></p>
    <div>
      <button
        class="ghost icon small"
        aria-label="Pause and help"
        data-tip="Pause and help"
        data-tip-keys="P"
        on.click={game.pause()}
      >
        <Icon name={icons.pause}/>
      </button>
    </div>
    <progress
      aria-label="The day, until sunset at {sun.clock(sun.sunset)}"
      max={sun.sunset}
      value={@tick}
    ></progress>
  </header>
}
