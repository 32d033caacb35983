import ../../share/setup { Gap, HandSize, Setup }
import ../../src/board { Player }

type Few = Int where 1 <= it <= 8
type Opening = Int where 2 <= it <= 20
type PlayerCount = Int where 2 <= it <= 6

fn board_for(chosen: Setup, player_count: Int) -> Board {
  player = Player {
    id: "",
    name: "",
    is_host: false,
    is_away: false,
    is_overdue: false,
    is_asking_to_end: false,
    ants: 0,
  }

  Board {
    id: "",
    name: "",
    code: "",
    setup: chosen,
    stage: :building,
    players: List.filled(player_count, player),
    me: 0,
    hand: "",
    swaps_left: 0,
    bridge: [],
    fallen: [],
    proposal: none,
    why_no_take_down: none,
    turn: 0,
    step: 0,
    needs_me: false,
    may_call_off: false,
    may_ask_to_end: false,
    asks_needed: 1,
    ants_across: none,
    rematch_host: none,
  }
}

fn length_of(bridge: [PlayedWord]) -> Int { bridge.sum(word => word.text.size - word.overlap) }

// Adds a word that's as near to this shape as the rules allow. Its letters don't matter.
fn add_word(edit bridge: List<PlayedWord>, chosen: Setup, kept: Int, added: Int) {
  if length_of(bridge) >= chosen.gap { return }
  cost = if bridge.is_empty() { min(added, min(chosen.hand_size, chosen.gap - 1)) } else { added }
  overlap = min(kept, min(bridge.last()?.text.size else 0, 20 - cost))
  bridge.push(PlayedWord { text: "A".repeat(overlap + cost), overlap, author: 0 })
}

test "as many can still cross as would if the bridge were finished perfectly" (
  gap: Gap,
  hand_size: HandSize,
  player_count: PlayerCount,
  opening: Opening?,
  shapes: List<(Few, Few)>,
) {
  chosen = Setup { gap, hand_size }
  var bridge = List<PlayedWord>()
  if opening is some(size) {
    add_word(edit bridge, chosen, 0, size)
    for (kept, added) in shapes { add_word(edit bridge, chosen, kept, added) }
  }

  promised = Forecast(board_for(chosen, player_count), bridge).best_crossing

  // The best finish opens with the longest word, and then keeps every letter and adds just one.
  if bridge.is_empty() { add_word(edit bridge, chosen, 0, 20) }
  while length_of(bridge) < gap { add_word(edit bridge, chosen, 20, 1) }
  weakest = bridge[1..].map(word => word.overlap).sorted()[0]
  expect promised == min(3 * weakest, player_count * hand_size - length_of(bridge))
}

test "fallen ants can neither cross, nor make up a new first word" {
  var board = board_for(Setup { gap: 10, hand_size: 8 }, 6)
  for author in 0..6 {
    expect Forecast(board, []).best_crossing == 24
    board.fallen.push(PlayedWord { text: "AN", overlap: 0, author })
  }

  // The longest first word now has 6 letters, and 26 ants are spare.
  expect Forecast(board, []).best_crossing == 18
  for author in 0..4 {
    board.fallen.push(PlayedWord { text: "ANTHEM", overlap: 3, author })
  }

  expect Forecast(board, []).best_crossing == 14
}
