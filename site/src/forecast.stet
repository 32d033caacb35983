// The figures that players plan by, for the bridge as it is or with a word more or less.
import ../../share/crossing
import ../../share/words { max_word_size }
import ../../src/board { Board, PlayedWord }
import ./ant_counts { ants_in_hands, ants_phrase, cost_of, total_cost }

// `best_crossing` supposes that the rest of the gap is filled exactly, with no weaker joint.
pub data Forecast { length: Int, to_go: Int, weakest: Int?, best_crossing: Int }

pub fn Forecast.new(board: Board, bridge: [PlayedWord]) -> Forecast {
  length = total_cost(bridge)
  overlaps = bridge.map(word => word.overlap).filter(overlap => overlap > 0)
  dry = board.players.size * board.setup.hand_size - total_cost(board.fallen)
  spare = dry - max(length, board.setup.gap)
  Forecast {
    length,
    to_go: max(0, board.setup.gap - length),
    weakest: overlaps.min(),
    best_crossing: crossing.ants_across(overlaps, spare)
      else min(spare, crossing.ants_per_letter * best_first_joint(board, bridge)),
  }
}

fn Forecast.weakest_joint(self) -> Text { @weakest?.with_noun("letter", "letters") else "None yet" }

// A joint can't be longer than the word before it, and leaves room for a new letter.
fn best_first_joint(board: Board, bridge: [PlayedWord]) -> Int {
  opening = bridge.first()?.text.size else min(fullest_hand(board), board.setup.gap - 1)
  min(opening, max_word_size - 1)
}

// The most ants that anyone could spend on an empty bridge.
fn fullest_hand(board: Board) -> Int {
  var most = 0
  for seat in 0..board.players.size {
    lost = total_cost(board.fallen.filter(word => word.author == seat))
    most = max(most, board.setup.hand_size - lost)
  }

  most
}

pub view Figures(board: Board) {
  live now = Forecast(board, board.bridge)

  <dl class="figures">
    <div><dt>"Bridged"</dt><dd>"{@now.length} of {board.setup.gap}"</dd></div>
    if board.stage is not :called_off {
      <div><dt>"Ants in hand"</dt><dd>"{ants_in_hands(board)}"</dd></div>
    }
    if not board.fallen.is_empty() {
      <div><dt>"Fallen"</dt><dd>"{total_cost(board.fallen)}"</dd></div>
    }
    <div>
      <dt>"Weakest joint"</dt>
      <dd>{@now.weakest_joint()}</dd>
    </div>
    if board.stage is :building {
      <div><dt>"Can still cross"</dt><dd>"{@now.best_crossing}"</dd></div>
    } else {
      <div><dt>"Crossed"</dt><dd>"{board.ants_across else 0}"</dd></div>
    }
  </dl>
}

// Says what adding the word would cost and gain.
pub view Effect(board: Board, word: PlayedWord) {
  live next = Forecast(board, board.bridge + [word])
  live is_weaker = Forecast(board, board.bridge).weakest is some(weakest) and word.overlap < weakest

  <div class="row effect">
    <span class="badge">"Costs {ants_phrase(cost_of(word))}"</span>
    if word.overlap > 0 {
      load = word.overlap * crossing.ants_per_letter
      if @is_weaker {
        <span class="badge warning">"A new weakest joint, which carries {load}"</span>
      } else {
        <span class="badge">"Its joint carries {load}"</span>
      }
    }
    if @next.to_go > 0 {
      <span class="badge">"{@next.to_go} to go"</span>
    } else {
      <span class="badge success">"Spans the gap, and {@next.best_crossing} would cross"</span>
    }
  </div>
}

// Says what taking down `word`, the last on the bridge, would cost and gain.
pub view TakeDownEffect(board: Board, word: PlayedWord) {
  live now = Forecast(board, board.bridge)
  live next = Forecast(
    Board { ..board, fallen: board.fallen + [word] },
    board.bridge[..board.bridge.size - 1],
  )

  <p><strong>"{ants_phrase(cost_of(word))} would fall into the water, for good."</strong></p>
  <div class="comparison">
    <Outlook title="Now" figures={@now}/>
    <Outlook title="Afterwards" figures={@next}/>
  </div>
}

view Outlook(title: Str, figures: Forecast) {
  <div role="group" aria-label={title}>
    <h3>{title}</h3>
    <dl>
      <div><dt>"Weakest joint"</dt><dd>{figures.weakest_joint()}</dd></div>
      <div><dt>"Can still cross"</dt><dd>"{figures.best_crossing}"</dd></div>
    </dl>
  </div>
}
