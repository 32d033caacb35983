// Where a player spells a word. They can try one out at any time, and propose it in their turn.
import icons { Icon }
import ../../share/crossing
import ../../share/words { Flaw }
import ../../src/board { Board, PlayedWord }
import ../../src/moves
import ./forecast { Effect }
import ./hand { Hand }
import ./isolation { Isolated }
import ./swap_dialog { SwapDialog }

const max_starters = 4

fn flaw_in(board: Board, word: Str) -> Flaw? {
  words.flaw(word, board.bridge.map(it => it.text), board.setup.gap, board.hand)
}

fn as_played(board: Board, text: Str) -> PlayedWord {
  overlap = words.overlap_after(board.bridge.map(it => it.text), text)
  PlayedWord { text, overlap, author: board.me }
}

// The word that has been typed, if it could be proposed.
pub fn playable(board: Board, typed: Str) -> PlayedWord? {
  word = words.tidy(typed)
  if flaw_in(board, word) is none { as_played(board, word) } else { none }
}

pub view Composer(board: Board, edit typed: Text) {
  // The dialog belongs to the turn that it was opened in.
  var swap_step: Int? = none

  live word = words.tidy(@typed)
  live previous = board.bridge.last()?.text else ""
  live may_move =
    board.turn == board.me and board.proposal is none and not board.players[board.me].is_away

  // Someone who has only typed the end of the last word hasn't spent an ant, or made a mistake.
  live has_begun = not @previous.ends_with(@word)
  live used: List<u8> = if @has_begun { @word.bytes[as_played(board, @word).overlap..] } else { [] }

  <form
    class="card composer"
    class.my-turn={@may_move}
    key={board.id}
    data-never-store=""
    on.submit={
      await Server.moves.propose(board.id, board.step, @word)
      @typed = ""
    }
  >
    <div class="row">
      <h2 role="status"><Heading board={board}/></h2>
      <Starters
        previous={@previous}
        on.choose={
          @typed = value
          Window.focus("word")
        }
      />
    </div>
    <Hand ants={board.hand} seat={board.me} used={@used} on.pick={@typed = "{@word}{Char(value)}"}/>
    <div class="spelling">
      <input
        id="word"
        aria-label="Your word"
        placeholder="Type, or tap your ants"
        value={edit @typed}
        autocomplete="off"
        autocapitalize="characters"
        spellcheck="false"
      />
      <button
        type="button"
        aria-label="Remove the last letter"
        disabled={@word.is_empty()}
        on.click={@typed = @word.first_bytes(@word.size - 1)}
      >
        <Icon name={icons.delete}/>
      </button>
      <button class="primary" disabled={not @may_move or flaw_in(board, @word) is not none}>
        "Propose"
      </button>
    </div>
    <div class="row">
      <div class="advice">
        if playable(board, @word) is some(ready) {
          <Effect board={board} word={ready}/>
        } else if @has_begun and @word.size > 1 and flaw_in(board, @word) is some(flaw) {
          <p class="danger">{flaw.message()}</p>
        } else if @previous.is_empty() {
          <p class="muted">
            "The first word can be anything. Give it an ending that's easy to build on."
          </p>
        } else {
          <p class="muted">"Begin with the end of {@previous}. Those letters are free."</p>
        }
      </div>
      if @may_move {
        if board.swaps_left > 0 and not board.hand.is_empty() {
          <button type="button" on.click={@swap_step = board.step}>
            "Swap ants ({board.swaps_left} left)"
          </button>
        }
        <button type="button" on.click={await Server.moves.pass(board.id, board.step)}>
          "Pass"
        </button>
      }
    </div>
  </form>
  if @swap_step == board.step { <SwapDialog board={board} on.close={@swap_step = none}/> }
}

view Heading(board: Board) {
  if board.proposal is not none or board.players[board.turn].is_away {
    "Plan your next word"
  } else if board.turn == board.me {
    "Your turn"
  } else {
    <Isolated text={board.players[board.turn].name}/>" is thinking"
  }
}

// The ends of the last word that the next could begin with, and what each joint would carry.
view Starters(previous: Text, on.choose: Text) {
  <div class="starters">
    for size in 1..=min(previous.size, max_starters) {
      start = previous[previous.size - size..]
      <button
        type="button"
        class="small"
        aria-label="Begin with {start}"
        on.click={on.choose(start)}
      >
        <strong>"{start}… "</strong>
        <small>"carries {size * crossing.ants_per_letter}"</small>
      </button>
    }
  </div>
}
