// Proofs that the ants add up.
import ./game { Game, Word }
import ./rules/soundness
import ./rules/terms { ants_left, charge, price, tally }

pub proof fn costs_add_up(words: [Word], id: Str, letter: u8) {
  claim tally(words.filter(word => word.author_id == id).flat_map(word => word.cost()), letter)
    == words.sum(word => charge(word, id, letter))

  if words.size > 0 { costs_add_up(words[..words.size - 1], id, letter) }
}

pub proof fn sizes_add_up(words: [Word], id: Str) {
  claim words.filter(word => word.author_id == id).flat_map(word => word.cost()).size
    == words.sum(word => price(word, id))

  if words.size > 0 { sizes_add_up(words[..words.size - 1], id) }
}

// Every ant that was dealt is in a hand, a word that's being voted on, the bridge or the water.
pub proof fn no_ant_is_made_or_lost(game: Game) {
  require soundness.seats_each_player_once(game)

  spec at_stake = if game.proposal?.motion is some(:lay(word)) { [word] } else { [] }
  claim ants_left(game) + ants_in(at_stake) + ants_in(game.bridge) + ants_in(game.fallen)
    == game.seats.size * game.setup.hand_size

  one_seat_pays(game, at_stake)
  one_seat_pays(game, game.bridge)
  one_seat_pays(game, game.fallen)
}

spec fn ants_in(words: [Word]) -> Int { words.sum(word => word.text.size - word.overlap) }

// Just one seat pays for each word, so what the players paid adds up to what the words cost.
proof fn one_seat_pays(game: Game, words: [Word]) {
  require soundness.seats_each_player_once(game)
  require words.all(word => terms.is_seated(game, word.author_id))
  claim game.seats.sum(seat => words.sum(word => price(word, seat.player_id))) == ants_in(words)

  sum_by_rows_or_columns(
    game.seats,
    words,
    (seat, word) => price(word, seat.player_id),
    seat => words.sum(word => price(word, seat.player_id)),
    word => word.text.size - word.overlap,
  )
}
