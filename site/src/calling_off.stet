// Ending a game early, which takes its host, or most of the guests while the host is away.
import widgets/dialog
import ../../src/board { Board }
import ../../src/endings
import ./isolation { NameList }

pub view CallOffButton(game_id: Text) {
  <button
    class="ghost"
    on.click={
      detail = "It ends for everyone, and no ants cross."
      if await dialog.confirm(
        "Call off this bridge?",
        detail,
        accept: "End the game",
        is_destructive: true,
      ) {
        await Server.endings.call_off(game_id)
      }
    }
  >
    "Call off"
  </button>
}

pub view AskToEndButton(game_id: Text, needed: Int) {
  <button
    class="ghost"
    on.click={
      detail = if needed == 1 {
        "You're the only guest, so it ends at once, and no ants cross."
      } else {
        "Once {needed} guests are asking, it ends for everyone, and no ants cross."
      }

      if await dialog.confirm(
        "Ask to call off this bridge?",
        detail,
        accept: "Ask",
        is_destructive: true,
      ) {
        await Server.endings.call_off(game_id)
      }
    }
  >
    "Ask to call off"
  </button>
}

// Who is asking, and how many it takes.
pub view Asks(board: Board) {
  names = board.players.filter(player => player.is_asking_to_end).map(player => player.name)

  if board.stage is :building and not names.is_empty() {
    <div class="card row asks">
      <p role="status">
        <NameList names={names} separator=" and "/>
        " {if names.size == 1 { "is" } else { "are" }} asking to call off this bridge. It takes {board.asks_needed} guests."
      </p>
      if board.players[board.me].is_asking_to_end {
        <button class="end" on.click={await Server.endings.take_back_ask(board.id)}>
          "Stop asking"
        </button>
      }
    </div>
  }
}
