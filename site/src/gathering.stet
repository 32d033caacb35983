// A game before the deal. Friends take their seats while the host sets the gap.
import browser { window }
import calls { Seen }
import icons { Icon }
import router
import widgets/toasts
import ../../share/setup { Setup, max_gap, max_hand_size, min_gap, min_hand_size }
import ../../src/board { Board }
import ../../src/dealing { Lineup }
import ../../src/lobby
import ./scene { Scene }

// The host's own page follows the sliders at once, and doesn't wait for the server.
fn chosen_setup(board: Board) -> Setup {
  Setup {
    gap: Server.lobby.set_gap.pending_for(board.id)?.gap else board.setup.gap,
    hand_size: Server.lobby.set_hand_size.pending_for(board.id)?.hand_size
      else board.setup.hand_size,
  }
}

pub view GatheringScene(board: Board) {
  live chosen = chosen_setup(board)

  <Scene gap={@chosen.gap} words={[]} waiting={@chosen.hand_size * board.players.size}/>
}

pub view Gathering(board: Board) {
  <Invite code={board.code}/>
  <div class="card stack">
    if board.players[board.me].is_host {
      <HostControls board={board} chosen={chosen_setup(board)}/>
    } else {
      <GuestControls board={board}/>
    }
  </div>
}

view Invite(code: Text) {
  action copy_link() {
    skip if running

    link = "{window.location.origin}/join/{code}"
    if await Clipboard.write(link) {
      toasts.show("The link is copied. Send it to your friends.", kind: :success)
    } else {
      toasts.show("Send your friends this link: {link}", duration: 0s)
    }
  }

  <div class="card row">
    <div>
      <p class="muted">"Invite friends with this code"</p>
      <p class="invitation-code">{code}</p>
    </div>
    <button class="end" on.click={copy_link()}><Icon name={icons.link}/>"Copy a link"</button>
  </div>
}

view HostControls(board: Board, chosen: Setup) {
  live lineup = Lineup { player_ids: board.players.map(player => player.id), setup: chosen }
  live obstacle = chosen.why_not_ready(board.players.size)

  <h2>"Set the challenge"</h2>
  <div class="columns">
    <label>
      <span>"The gap is " <strong>"{chosen.gap} ants wide"</strong></span>
      <input
        type="range"
        aria-label="Width of the gap"
        min={min_gap}
        max={max_gap}
        value={chosen.gap}
        on.input={Server.lobby.set_gap(board.id, value)}
      />
    </label>
    <label>
      <span>"Each hand has " <strong>"{chosen.hand_size} ants"</strong></span>
      <input
        type="range"
        aria-label="Ants in each hand"
        min={min_hand_size}
        max={max_hand_size}
        value={chosen.hand_size}
        on.input={Server.lobby.set_hand_size(board.id, value)}
      />
    </label>
  </div>
  <Prospects chosen={chosen} player_count={board.players.size}/>
  <div class="row">
    <small class="muted">
      "Leave 20 or more for a gentle game, or about 10 to make every ant count."
    </small>
    <button
      class="primary end"
      disabled={@obstacle is not none}
      on.click={
        // allow(unchecked-edit): The host is watching the players arrive.
        await Server.dealing.deal(board.id, Seen.of(@lineup))
      }
    >
      "Deal the ants"
    </button>
  </div>
}

view GuestControls(board: Board) {
  <h2>"Waiting for the host to deal"</h2>
  <Prospects chosen={board.setup} player_count={board.players.size}/>
  <div class="row"><button on.click={leave(board.id)}>"Leave this game"</button></div>
}

action leave(id: Text) {
  skip if running

  await Server.lobby.leave(id)
  router.replace("/")
}

view Prospects(chosen: Setup, player_count: Int) {
  colony = player_count * chosen.hand_size

  <p class="prospects muted">
    if chosen.why_not_ready(player_count) is some(obstacle) {
      {obstacle}
    } else {
      "You'll have {colony} ants between you. The gap takes {chosen.gap}, which leaves {colony - chosen.gap}."
    }
  </p>
}
