// Choosing ants to send back to the nest.
import widgets/dialog
import ../../share/setup { max_swap_size }
import ../../src/board { Board }
import ../../src/swapping
import ./hand { Hand }

pub view SwapDialog(board: Board, on.close) {
  var leaving = List<u8>()
  live names = @leaving.map(ant => "{Char(ant)}").join(", ")

  <dialog.Dialog aria-label="Choose ants to swap" on.close={on.close()}>
    <div class="stack">
      <h2>"Swap up to {max_swap_size} ants"</h2>
      <p class="muted">
        "Tap the ones to send back to the nest, and you'll get as many new ones, with other letters. This takes your turn, and you have {board.swaps_left.with_noun("swap", "swaps")} left."
      </p>
      <Hand
        ants={board.hand}
        seat={board.me}
        used={@leaving}
        on.pick={if @leaving.size < max_swap_size { @leaving.push(value) }}
      />
      <div class="row">
        <button class="ghost" disabled={@leaving.is_empty()} on.click={@leaving.clear()}>
          "Choose again"
        </button>
        <button class="end" on.click={on.close()}>"Cancel"</button>
        <button
          class="primary"
          disabled={@leaving.is_empty()}
          on.click={
            await Server.swapping.swap(board.id, board.step, @leaving.utf8_lossy())
            await on.close()
          }
        >
          "Swap {@names}"
        </button>
      </div>
    </div>
  </dialog.Dialog>
}
