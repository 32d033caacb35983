// Proofs that the ants add up.
import ./game { Game, Word }
import ./rules/soundness
import ./rules/terms { ants_left, charge, price, tally }

pub proof fn costs_add_up(words: [Word], id: Str, letter: u8) {
  claim tally(words.filter(word => word.author_id == id).flat_map(word => word.cost()), letter)
    == words.sum(word => charge(word, id, letter))

  if words.size > 0 { costs_add_up(words[..words.size - 1], id, letter) }
}

pub proof fn sizes_add_up(words: [Word], id: Str) {
  claim words.filter(word => word.author_id == id).flat_map(word => word.cost()).size
    == words.sum(word => price(word, id))

  if words.size > 0 { sizes_add_up(words[..words.size - 1], id) }
}

// Every ant that's spent on the bridge is one fewer that's left to cross it.
pub proof fn no_ant_is_made_or_lost(game: Game) {
  require soundness.seats_each_player_once(game) and game.proposal is none
  claim ants_left(game) + game.bridge.sum(word => word.text.size - word.overlap)
    == game.seats.size * game.setup.hand_size

  // Just one seat pays for each word, so what the players paid adds up to what the words cost.
  (seats, words) = (game.seats, game.bridge)
  sum_by_rows_or_columns(
    seats,
    words,
    (seat, word) => price(word, seat.player_id),
    seat => words.sum(word => price(word, seat.player_id)),
    word => word.text.size - word.overlap,
  )
}
