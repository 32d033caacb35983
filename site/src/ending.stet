// How a game turned out.
import router
import ../../share/crossing { ants_per_letter }
import ../../src/board { Board }
import ../../src/endings
import ./ant_counts { ants_in_hands, ants_phrase }
import ./forecast { Forecast }
import ./isolation { Isolated }

pub view Ending(board: Board) {
  <div class="card stack ending">
    if board.ants_across is some(across)
        and Forecast(board, board.bridge).weakest is some(weakest) {
      <Crossing across={across} weakest={weakest} ants_left={ants_in_hands(board)}/>
    } else {
      <h2 role="status">"The bridge was called off"</h2>
      <p>"No ants crossed this time. The strawberry will keep."</p>
    }
    <div class="row">
      <button class="primary" on.click={play_again(board.id)}>
        if board.rematch_host is some(host) {
          <span class="wraps">"Join "<Isolated text={host}/>"'s next game"</span>
        } else {
          "Build another bridge"
        }
      </button>
      <a class="button ghost" href="/">"Back to your games"</a>
    </div>
  </div>
}

action play_again(id: Text) {
  skip if running

  next_id = await Server.endings.play_again(id)
  router.push("/games/{next_id}")
}

view Crossing(across: Int, weakest: Int, ants_left: Int) {
  load = weakest * ants_per_letter

  <h2 role="status">
    if across == 0 {
      "A fine bridge, and nobody left to cross it"
    } else {
      "{ants_phrase(across)} got across!"
    }
  </h2>
  <dl class="limits">
    <div class.deciding={load == across}>
      <dt>"The weakest joint carries"</dt>
      <dd>"{weakest} × {ants_per_letter} = {load}"</dd>
    </div>
    <div class.deciding={ants_left == across}>
      <dt>"Ants left in your hands"</dt>
      <dd>"{ants_left}"</dd>
    </div>
  </dl>
  <p>
    if ants_left > load {
      "The smaller number crosses, so {ants_left - load} stayed behind. Longer overlaps would carry more."
    } else if ants_left < load {
      "The smaller number crosses. This bridge could have carried {load - ants_left} more."
    } else {
      "A perfect fit: the bridge was just strong enough for every ant that you had left."
    }
  </p>
}
