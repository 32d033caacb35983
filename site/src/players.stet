// Who is at the table, in the order of play.
import widgets/dialog
import ../../src/board { Board, Player }
import ../../src/lobby
import ./forecast { ant_count }

pub view Players(board: Board) {
  <div class="card stack">
    <h2>"Players"</h2>
    <ul class="players">
      for position, player in board.players {
        <li
          class="seat-{position}"
          class.current={board.stage is :building and position == board.turn}
        >
          <span class="token" aria-hidden="true"></span>
          <div>
            <strong>{player.name}</strong>
            <small class="muted">{notes_on(board, position).join(" · ")}</small>
          </div>
          if board.stage is :gathering and board.players[board.me].is_host and not player.is_host {
            <RemoveButton game_id={board.id} player={player}/>
          }
        </li>
      }
    </ul>
  </div>
}

fn notes_on(board: Board, position: Int) -> List<Text> {
  player = board.players[position]
  var notes = List<Text>()
  if position == board.me { notes.push("you") }
  if player.is_host { notes.push("host") }
  if board.stage is :building | :spanned { notes.push(ant_count(player.ants)) }
  notes
}

view RemoveButton(game_id: Text, player: Player) {
  <button
    class="ghost small"
    aria-label="Remove {player.name}"
    on.click={
      detail = "The invitation code will change, so send the new one to anyone who has yet to join."
      if await dialog.confirm(
        "Remove {player.name}?",
        detail,
        accept: "Remove",
        is_destructive: true,
      ) {
        await Server.lobby.remove_player(game_id, player.id)
      }
    }
  >
    "Remove"
  </button>
}
