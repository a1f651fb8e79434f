// The break that you can take in a day, with how to play and the settings.
import widgets/dialog
import widgets/shortcuts
import ../game
import ../keys
import ../rules/yard { washday_strength }
import ../saved { Pace }

pub view Pause() {
  <dialog.Dialog
    class="pause"
    aria-label="Tea break"
    on.close={game.resume()}
    on.keydown={keys.press(event)}
  >
    <h2>"Tea break"</h2>
    <div class="help">
      <ul>
        <li>
          <b>"Hang"</b>" a wet garment by clicking it in its basket. It goes on the red line."
        </li>
        <li>
          <b>"Share"</b>
          " the wash among the lines. Each bears a weight of {washday_strength}, and sheets, towels and trousers weigh more until they stop dripping."
        </li>
        <li>
          <b>"Drag"</b>
          " a line to move its laundry into the sun, and out from under drips. The sun dries four times as fast. Its patch is widest on the windy top line, and narrowest on the bottom one."
        </li>
        <li><b>"Click"</b>" a garment to reel it to your window. If it’s dry, it comes in."</li>
        <li>
          <b>"Move"</b>
          " the garment at your window up or down a line, pins and all, with the arrows beside “Take in”."
        </li>
        <li><b>"Pin"</b>" whatever has a red tag before the wind comes, or else take it in."</li>
        <li><b>"Return"</b>" every basket on time for three stars. The day ends at 18:00."</li>
      </ul>
      <shortcuts.Sheet class="wide-only" commands={keys.commands}/>
    </div>
    <div class="row">
      <span id="pace">"Pace"</span>
      <div class="segmented" role="group" aria-labelledby="pace">
        for pace in Pace.all {
          <button aria-pressed={saved.pace == pace} on.click={saved.set_pace(pace)}>
            {pace.label}
          </button>
        }
      </div>
    </div>
    <footer>
      <button class="ghost" on.click={game.leave()}>"Give up"</button>
      <button on.click={game.begin(game.weekday)}>"Start over"</button>
      <button class="primary" autofocus on.click={game.resume()}>"Carry on"</button>
    </footer>
  </dialog.Dialog>
}
