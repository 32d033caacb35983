// Proofs that the ants add up.
import ./game { Game, Word }
import ./rules/soundness
import ./rules/terms { ants_left, letter_price, total_price, tally }

pub proof fn costs_add_up(words: [Word], id: Str, letter: u8) {
  claim tally(words.filter(word => word.author_id == id).flat_map(word => word.cost()), letter)
    == words.sum(word => letter_price(word, id, letter))

  if words.size > 0 { costs_add_up(words[..words.size - 1], id, letter) }
}

pub proof fn sizes_add_up(words: [Word], id: Str) {
  claim words.filter(word => word.author_id == id).flat_map(word => word.cost()).size
    == words.sum(word => total_price(word, id))

  if words.size > 0 { sizes_add_up(words[..words.size - 1], id) }
}

// Every ant that was dealt is in a hand, a word that's being voted on, the bridge or the water.
pub proof fn no_ant_is_made_or_lost(game: Game) {
  require soundness.seats_each_player_once(game)
  claim ants_left(game)
      + terms.ants_at_stake(game)
      + terms.ants_in_bridge(game)
      + terms.ants_in_water(game)
    == game.seats.size * game.setup.hand_size

  spec at_stake = if game.proposal?.motion is some(:lay(word)) { [word] } else { [] }
  spec words = game.bridge + game.fallen + at_stake
  spec seats = game.seats
  prove every seat in seats {
    terms.ants_held(game, seat.player_id)
      == game.setup.hand_size - words.sum(word => total_price(word, seat.player_id))
  }

  // Just one seat pays for each word, so what the players paid adds up to what the words cost.
  prove every word in words { terms.is_seated(game, word.author_id) }
  sum_by_rows_or_columns(
    seats,
    words,
    (seat, word) => total_price(word, seat.player_id),
    seat => words.sum(word => total_price(word, seat.player_id)),
    word => terms.new_letters(word).size,
  )
  prove ants_left(game) + words.sum(word => terms.new_letters(word).size)
    == seats.size * game.setup.hand_size
}
