// The title and the clock.
import icons { Icon }
import ../game
import ../rules/sun
import ../saved

pub view Masthead() {
  live tick = game.today.yard.tick

  <header class="paper masthead">
    <h1>"Lines Across the Courtyard"</h1>
    <p role="timer">"{game.weekday.title} " <strong>{sun.clock(@tick)}</strong></p>
    <div>
      <button
        class="ghost icon small"
        aria-label="Sound"
        data-tip="Sound"
        aria-pressed={saved.has_sound}
        on.click={saved.set_sound(not saved.has_sound)}
      >
        <Icon name={if saved.has_sound { icons.volume_2 } else { icons.volume_x }}/>
      </button>
      <button
        class="ghost icon small"
        aria-label="Pause and help"
        data-tip="Pause and help"
        data-tip-keys="P"
        on.click={game.pause()}
      >
        <Icon name={icons.pause}/>
      </button>
    </div>
    <progress
      aria-label="The day, until sunset at {sun.clock(sun.sunset)}"
      max={sun.sunset}
      value={@tick}
    ></progress>
  </header>
}
