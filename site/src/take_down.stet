// Proposing to take the bridge's last word down.
import widgets/dialog
import ../../src/board { Board }
import ../../src/moves
import ./forecast { TakeDownEffect }
import ./tiles { Tiles }

pub view TakeDownOffer(board: Board) {
  // The dialog belongs to the turn that it was opened in.
  var open_step: Int? = none

  <div class="row take-down">
    if board.stage is :building {
      <button disabled={board.why_no_take_down is not none} on.click={@open_step = board.step}>
        "Take down the last word"
      </button>
    }
    if board.why_no_take_down is some(reason) { <small class="muted">{reason}</small> }
  </div>
  if @open_step == board.step and board.why_no_take_down is none {
    <TakeDownDialog board={board} on.close={@open_step = none}/>
  }
}

view TakeDownDialog(board: Board, on.close) {
  word = board.bridge.last() else return

  <dialog.Dialog aria-label="Take a word down" on.close={on.close()}>
    <div class="stack">
      <h2>"Take down {word.text}?"</h2>
      <Tiles word={word} is_large={true}/>
      <TakeDownEffect board={board} word={word}/>
      <p class="muted">
        "Your friends will vote. If they agree, it's still your turn. If they don't, you lose the turn and no ants."
      </p>
      <div class="row">
        <button class="end" on.click={on.close()}>"Cancel"</button>
        <button
          class="danger"
          on.click={
            await Server.moves.propose_take_down(board.id, board.step)
            await on.close()
          }
        >
          "Propose taking it down"
        </button>
      </div>
    </div>
  </dialog.Dialog>
}
