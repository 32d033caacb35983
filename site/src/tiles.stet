// Words spelled out in tiles, with the letters of each joint in gold.
import ../../share/crossing
import ../../src/board { Board, PlayedWord }
import ./ant_counts { ants_phrase, cost_of, total_cost }
import ./isolation { Isolated }

pub view Tiles(word: PlayedWord, is_large: Bool = false) {
  <span class="tiles seat-{word.author}" class.large={is_large} role="img" aria-label={word.text}>
    for position, letter in word.text.bytes key position {
      <span class.shared={position < word.overlap}>"{Char(letter)}"</span>
    }
  </span>
}

// Its children go below the last word.
pub view WordList(board: Board, children: view()) {
  <div class="card stack">
    <h2>"Words on the bridge"</h2>
    if not board.bridge.is_empty() {
      <ol class="word-list">
        for word in board.bridge {
          <li>
            <Tiles word={word}/>
            <small class="muted">
              <WhoPaid board={board} word={word}/>
              if word.overlap > 0 { " · carries {word.overlap * crossing.ants_per_letter}" }
            </small>
          </li>
        }
      </ol>
    }
    children()
  </div>
}

pub view FallenWords(board: Board) {
  if board.fallen.is_empty() { return }
  <div class="card stack fallen">
    <hgroup>
      <h2>"Fallen words"</h2>
      <p>"{ants_phrase(total_cost(board.fallen))} fell into the water."</p>
    </hgroup>
    <ol class="fallen-list">
      // The same word can fall twice.
      for position, word in board.fallen key position {
        <li>
          <Tiles word={word}/><small class="muted"><WhoPaid board={board} word={word}/></small>
        </li>
      }
    </ol>
  </div>
}

view WhoPaid(board: Board, word: PlayedWord) {
  <Isolated text={board.players[word.author].name}/>
  " paid {ants_phrase(cost_of(word))}"
}
