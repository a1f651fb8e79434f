// A word on what to do next, which is how the game is taught.
import ../game
import ../rules/advice { Advice }

pub view Hint() {
  live next = Advice.of(game.today)

  <p
    class="paper hint"
    class.urgent={@next.is_urgent()}
    class.familiar={game.weekday != :monday}
    role="status"
  >
    {@next.words}
  </p>
}
