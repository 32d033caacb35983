// Who is at the table, in the order of play.
import widgets/dialog
import ../../src/absence
import ../../src/board { Board, Player }
import ../../src/lobby
import ./ant_counts { ants_phrase }
import ./isolation { Isolated, isolated }

pub view Players(board: Board) {
  <div class="card stack">
    <h2>"Players"</h2>
    <ul class="players">
      for position, player in board.players {
        <li
          class="seat-{position}"
          class.current={board.stage is :building and position == board.turn}
        >
          <span class="token" aria-hidden="true"></span>
          <div>
            <strong class="wraps"><Isolated text={player.name}/></strong>
            <small class="muted">{notes_on(board, position).join(" · ")}</small>
          </div>
          <SeatButton board={board} player={player}/>
        </li>
      }
    </ul>
  </div>
}

fn notes_on(board: Board, position: Int) -> List<Text> {
  player = board.players[position]
  var notes = List<Text>()
  if position == board.me { notes.push("you") }
  if player.is_host { notes.push("host") }
  if player.is_away and board.stage is :building { notes.push("away") }
  if player.is_asking_to_end and board.stage is :building { notes.push("asking to call off") }
  if board.stage is :building | :spanned { notes.push(ants_phrase(player.ants)) }
  notes
}

view SeatButton(board: Board, player: Player) {
  me = board.players[board.me]

  if board.stage is :gathering and me.is_host and not player.is_host {
    <RemoveButton game_id={board.id} player={player}/>
  } else if board.stage is :building and player.id == me.id and not me.is_away {
    <button class="ghost small" on.click={await Server.absence.set_away(board.id, true)}>
      "Step away"
    </button>
  } else if player.is_overdue {
    <button
      class="small"
      aria-label="Skip {player.name}"
      on.click={await Server.absence.go_on_without(board.id, player.id)}
    >
      "Skip them"
    </button>
  }
}

pub view AwayNotice(board: Board) {
  <div class="card row my-turn">
    <p role="status">
      if board.needs_me and board.proposal is some(open) {
        <Isolated text={board.players[open.proposer].name}/>
        " is waiting for a friend to come back and vote."
      } else {
        "You're marked as away, so turns and votes go on without you."
      }
    </p>
    <button class="primary end" on.click={await Server.absence.set_away(board.id, false)}>
      "I'm back"
    </button>
  </div>
}

view RemoveButton(game_id: Text, player: Player) {
  <button
    class="ghost small"
    aria-label="Remove {player.name}"
    on.click={
      detail = "The invitation code will change, so send the new one to anyone who has yet to join."
      if await dialog.confirm(
        "Remove {isolated(player.name)}?",
        detail,
        accept: "Remove",
        is_destructive: true,
      ) {
        await Server.lobby.remove_player(game_id, player.id)
      }
    }
  >
    "Remove"
  </button>
}
