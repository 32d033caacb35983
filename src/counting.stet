// Lemmas about counting ants, for the claims in game.stet.
import ./game { Word }
import ./rules/terms { charge, tally }

pub proof fn costs_add_up(words: [Word], id: Str, letter: u8) {
  claim tally(words.filter(word => word.author_id == id).flat_map(word => word.cost()), letter)
    == words.sum(word => charge(word, id, letter))

  if words.size > 0 { costs_add_up(words[..words.size - 1], id, letter) }
}
