// What each move does to a game. A move that's refused says why, in words for the player.
import calls
import ../share/letters
import ../share/words
import ./game { Game, Proposal, Word }
import ./rules/terms

// `dealt` has all of the author's ants, including those that they've played.
pub fn propose(edit game: Game, author_id: Str, text: Str, dealt: [u8]) {
  // Nobody plays more of a letter than they were dealt.
  claim if letters.can_pay(dealt, (old game).played_by(author_id)) {
    letters.can_pay(dealt, game.played_by(author_id))
  }

  // A word costs its author just its new letters, and costs nobody else anything.
  claim if succeeds {
    game.proposal?.motion is some(:lay(word)) and word.text == text and every id: Text {
      (old game).ants_held_by(id) - game.ants_held_by(id)
        == if id == author_id { text.size - word.overlap } else { 0 }
    }
  }

  // They're those very letters, and each was in its author's hand.
  claim if succeeds and game.proposal?.motion is some(:lay(word)) {
    word.author_id == author_id
      and terms.differ_by_cost(game, old game, word)
      and terms.can_afford(old game, word, dealt)
  }

  // A word that follows the rules is never refused.
  claim every word: Word {
    if word.text == text
        and word.author_id == author_id
        and terms.may_move(old game, author_id)
        and terms.is_playable(old game, word)
        and terms.has_longest_overlap(old game, word)
        and terms.can_afford(old game, word, dealt) {
      succeeds
    }
  }

  check_may_move(game, author_id)
  bridge = game.bridge.map(word => word.text)
  if words.flaw(text, bridge, game.setup.gap, game.hand_of(author_id, dealt)) is some(flaw) {
    fail calls.invalid(flaw.message())
  }

  overlap = words.overlap_after(bridge, text)
  open_vote(edit game, Proposal.to_lay(Word { text, author_id, overlap }))
}

pub fn propose_take_down(edit game: Game, proposer_id: Str) {
  // It's only a proposal, so the word stands and no ant moves.
  claim if succeeds {
    game.proposal == Proposal { proposer_id, motion: :take_down } and identical(game, Game {
      ..old game,
      proposal: game.proposal,
      votes: game.votes,
      step: game.step,
    })
  }

  check_may_move(game, proposer_id)
  if why_no_take_down(game, proposer_id) is some(reason) { fail calls.invalid(reason) }
  open_vote(edit game, Proposal { proposer_id, motion: :take_down })
}

// Says why the player can't propose taking the last word down, or returns none if they can.
pub fn why_no_take_down(game: Game, player_id: Str) -> Text? {
  claim if game.stage is not :gathering {
    (result is none) == (terms.may_move(game, player_id) and terms.may_take_down(game))
  }

  if game.is_over() { return "The game is over, so no word can be taken down." }
  word = game.bridge.last() else return "The bridge is empty, so there's no word to take down."
  if game.proposal is not none { return "You can't propose a take-down while a vote is open." }
  if game.away.has(player_id) { return "You can't propose a take-down while you're away." }
  if not game.is_turn_of(player_id) { return "You can only propose a take-down on your turn." }
  if game.has_taken_down { return "Only one word can come down in a turn." }

  held = game.seats.size * game.setup.hand_size - game.bridge_length() - game.fallen_ants()
  needed = game.setup.gap - game.bridge_length() + word.cost().size
  if held <= needed {
    return "Without {word.text}, the gap would take {needed} more ants. You hold {held} between you, so none would be left to cross."
  }

  none
}

fn open_vote(edit game: Game, take proposal: Proposal) {
  claim not terms.is_approved(game, proposal) and not terms.is_rejected(game, proposal)

  game.proposal = proposal
  game.votes = Map()
  game.step += 1
}

// Returns the proposal. Its proposer keeps the turn the first time, and the second time it ends.
pub fn withdraw(edit game: Game, player_id: Str) -> Proposal {
  claim if succeeds {
    (old game).proposal == result and result.proposer_id == player_id
  }

  // A word's author gets back the very letters that it cost.
  claim if succeeds and result.motion is :lay(word) { terms.differ_by_cost(old game, game, word) }

  claim if succeeds {
    spec unproposed = Game { ..old game, proposal: none, step: game.step }
    if (old game).has_taken_back {
      identical(game, Game {
        ..unproposed,
        has_taken_back: false,
        has_taken_down: false,
        turn: game.turn,
      })
    } else {
      identical(game, Game { ..unproposed, has_taken_back: true })
    }
  }

  check_is_present(game, player_id)
  proposal = open_proposal(game)
  if proposal.proposer_id != player_id {
    fail calls.forbidden(match proposal.motion {
      :lay(_) => "Only its author can take a word back."
      :take_down => "Only its proposer can take a proposal back."
    })
  }

  game.proposal = none
  if game.has_taken_back {
    next_turn(edit game)
  } else {
    game.has_taken_back = true
    game.step += 1
  }

  proposal
}

pub fn pass(edit game: Game, player_id: Str) {
  check_may_move(game, player_id)
  next_turn(edit game)
}

pub fn spend_swap(edit game: Game, player_id: Str) {
  claim if succeeds { terms.spends_just_a_swap(old game, game, player_id) }

  check_may_move(game, player_id)
  edit seat = game.seats[game.turn]
  if seat.swaps_left == 0 { fail calls.invalid("You have no swaps left.") }
  seat.swaps_left -= 1
  next_turn(edit game)
}

fn check_may_move(game: Game, player_id: Str) {
  check_is_present(game, player_id)
  if not game.is_turn_of(player_id) { fail calls.forbidden("It isn't your turn.") }
  if game.proposal is some(open) {
    fail calls.invalid("The group is still voting on your {open.motion.noun()}.")
  }
}

pub fn check_is_present(game: Game, player_id: Str) {
  if game.away.has(player_id) {
    fail calls.forbidden("You're marked as away. Come back to play on.")
  }
}

pub fn open_proposal(game: Game) -> Proposal {
  game.proposal else fail calls.invalid("No word is waiting for a vote.")
}

// If everyone else is away, the turn stays where it is.
pub fn next_turn(edit game: Game) {
  game.turn = next_present(game) else game.turn
  game.has_taken_back = false
  game.has_taken_down = false
  game.step += 1
}

fn next_present(game: Game) -> Int? {
  require 0 <= game.turn < game.seats.size
  claim if result is some(next) {
    next != game.turn and terms.is_next_at_table(game, game.turn, next)
  } else {
    terms.are_others_away(game, game.turn)
  }

  for distance in 1..game.seats.size {
    invariant every i, seat in game.seats {
      if game.turn < i < game.turn + distance or i + game.seats.size < game.turn + distance {
        game.away.has(seat.player_id)
      }
    }

    position = (game.turn + distance) % game.seats.size
    if not game.away.has(game.seats[position].player_id) { return position }
  }

  none
}

pub fn skip_absent(edit game: Game) {
  if game.proposal is none and game.away.has(game.seats[game.turn].player_id) {
    next_turn(edit game)
  }
}
