// The terms that the rules are written in, taken from NOTES.md. game.stet answers the same
// questions for the moves. Keep the two apart, or one slip would change a move and its rule alike.
import ../game { Game, Proposal, Vote, Word }
import ../state { State }

// Tests each game that a change has edited, as it was and as it is now.
pub fn all_edits(before: State, after: State, rule: fn(Game, Game) -> Bool) -> Bool {
  after.games.all_changes(before.games, (_, old_game, new_game) => match (old_game, new_game) {
    (some(was), some(now)) => rule(was, now)
    else => true
  })
}

pub fn is_seated(game: Game, id: Str) -> Bool { game.seats.any(seat => seat.player_id == id) }

pub fn is_player(db: State, game_id: Str, id: Str) -> Bool {
  db.games.get(game_id) is some(game) and is_seated(game, id)
}

// Whether the player was removed, and hasn't been let back in.
pub fn is_shut_out(game: Game, id: Str) -> Bool { game.removed.has(id) and not is_seated(game, id) }

pub fn has_turn(game: Game, id: Str) -> Bool {
  0 <= game.turn < game.seats.size and game.seats[game.turn].player_id == id
}

// Whether the player owes the table a move or a vote.
pub fn is_awaited(game: Game, id: Str) -> Bool {
  if game.stage is not :building or game.away.has(id) { return false }
  open = game.proposal else return has_turn(game, id)
  is_seated(game, id) and id != open.proposer_id and not game.votes.has(id)
}

pub fn may_move(game: Game, id: Str) -> Bool { is_awaited(game, id) and game.proposal is none }

pub fn is_overdue(game: Game, id: Str, time: Moment) -> Bool {
  is_just_back = game.came_back_at.get(id) is some(back) and time - back < 2m
  is_awaited(game, id) and time - game.last_move_at >= 2m and not is_just_back
}

// `from` and `to` are positions in `seats`.
pub fn is_next_at_table(game: Game, from: Int, to: Int) -> Bool {
  next = game.seats.get(to) else return false
  not game.away.has(next.player_id) and every i, seat in game.seats {
    is_skipped = if from < to { from < i < to } else { from < i or i < to }
    not is_skipped or game.away.has(seat.player_id)
  }
}

pub fn are_others_away(game: Game, position: Int) -> Bool {
  every i, seat in game.seats { i == position or game.away.has(seat.player_id) }
}

pub fn count_guests(game: Game) -> Int { game.seats.count(seat => seat.player_id != game.host_id) }

// Every guest counts, whether they're away or not.
pub fn most_guests_ask_to_end(game: Game) -> Bool {
  asking = game.seats.count(
    seat => seat.player_id != game.host_id and game.asking_to_end.has(seat.player_id)
  )

  2 * asking > count_guests(game)
}

pub fn may_ask_to_end(game: Game, id: Str) -> Bool {
  game.stage is :building
    and game.away.has(game.host_id)
    and is_seated(game, id)
    and not game.away.has(id)
}

// Someone who is away is only one of the voters if they voted before they went.
fn count_voters(game: Game, proposal: Proposal) -> Int {
  game.seats.count(seat => {
    is_excused = game.away.has(seat.player_id) and not game.votes.has(seat.player_id)
    seat.player_id != proposal.proposer_id and not is_excused
  })
}

fn count_votes(game: Game, proposal: Proposal, vote: Vote) -> Int {
  game.seats.count(
    seat => seat.player_id != proposal.proposer_id and game.votes.get(seat.player_id) == vote
  )
}

pub fn is_approved(game: Game, proposal: Proposal) -> Bool {
  2 * count_votes(game, proposal, :approve) > count_voters(game, proposal)
}

// Someone is against the proposal, and it would fail even if all the rest approved.
pub fn is_rejected(game: Game, proposal: Proposal) -> Bool {
  rejections = count_votes(game, proposal, :reject)
  rejections > 0 and 2 * rejections >= count_voters(game, proposal)
}

// Whether a proposal is open, and everyone but its proposer is away without having voted.
pub spec fn has_no_voter(game: Game) -> Bool {
  game.proposal is some(open) and every seat in game.seats {
    id = seat.player_id
    id == open.proposer_id or (game.away.has(id) and not game.votes.has(id))
  }
}

// Who gets "Your move": whoever owes a move or a vote, or could come back to a vote with no voter.
pub spec fn is_needed(game: Game, id: Str) -> Bool {
  could_vote = game.stage is :building and is_seated(game, id) and game.proposal?.proposer_id != id
  is_awaited(game, id) or (could_vote and has_no_voter(game))
}

// Whether a vote is undecided, nobody at the table owes a vote, and this player could cast one.
pub spec fn could_end_stall(game: Game, id: Str) -> Bool {
  claim if result { has_no_voter(game) }

  open = game.proposal else return false
  if game.stage is not :building or game.seats.any(seat => is_awaited(game, seat.player_id)) {
    return false
  }

  // Every voter has voted, so if there were any, the vote would be decided.
  prove count_voters(game, open)
    == count_votes(game, open, :approve) + count_votes(game, open, :reject)
  not is_approved(game, open) and not is_rejected(game, open) and id != open.proposer_id
}

// The overlap sets both the word's cost and the game's result, so only the longest will do.
pub fn has_longest_overlap(game: Game, word: Word) -> Bool {
  previous = game.bridge.last() else return word.overlap == 0
  (ending, letters) = (previous.text.bytes, word.text.bytes)
  word.overlap > 0
    and ending.ends_with(letters[..word.overlap])
    and every longer in word.overlap + 1..letters.size { not ending.ends_with(letters[..longer]) }
}

pub fn is_playable(game: Game, word: Word) -> Bool {
  2 <= word.text.size <= 20
    and word.text.bytes.all(letter => 'A' <= letter <= 'Z')
    and game.bridge.all(earlier => earlier.text != word.text)
    and (word.text.size < game.setup.gap or not game.bridge.is_empty())
}

pub fn new_letters(word: Word) -> [u8] { word.text.bytes[word.overlap..] }

pub fn ants_in_bridge(game: Game) -> Int { game.bridge.sum(word => new_letters(word).size) }

pub fn ants_in_water(game: Game) -> Int { game.fallen.sum(word => new_letters(word).size) }

pub fn ants_at_stake(game: Game) -> Int {
  if game.proposal?.motion is some(:lay(word)) { new_letters(word).size } else { 0 }
}

// counting.stet proves that this is what the players' own hands add up to.
pub fn ants_in_hands(game: Game) -> Int {
  dealt = game.seats.size * game.setup.hand_size
  dealt - ants_at_stake(game) - ants_in_bridge(game) - ants_in_water(game)
}

pub fn reaches_far_bank(game: Game) -> Bool { ants_in_bridge(game) >= game.setup.gap }

// Whether the bridge has a last word that this turn may still take down, and the ants in hand would
// then outnumber those that the gap takes.
pub fn may_take_down(game: Game) -> Bool {
  word = game.bridge.last() else return false
  standing = ants_in_bridge(game) - new_letters(word).size
  not game.has_taken_down and ants_in_hands(game) > game.setup.gap - standing
}

pub fn takes_down(before: Game, after: Game) -> Bool { after.bridge.size < before.bridge.size }

// A proposer can also lose their vote by skipping a voter, which isn't taking it back.
pub fn takes_back(before: Game, after: Game, actor: Str) -> Bool {
  before.proposal is some(open)
    and open.proposer_id == actor
    and after.stage is :building
    and after.proposal is none
    and after.bridge == before.bridge
    and after.away == before.away
}

// Whether the player whose turn it was is away now.
pub fn is_mover_away(before: Game, after: Game) -> Bool {
  before.seats.get(before.turn) is some(seat) and after.away.has(seat.player_id)
}

// With everyone else away, the next turn is the same player's.
pub fn is_next_turn(before: Game, after: Game, actor: Str) -> Bool {
  if after.turn != before.turn { return true }
  if takes_back(before, after, actor) { return before.has_taken_back }
  if takes_down(before, after) { return is_mover_away(before, after) }
  after.step != before.step and after.proposal is none and are_others_away(after, after.turn)
}

// The player whose turn it was has one swap fewer, and otherwise only the turn has moved on.
pub spec fn spends_just_a_swap(before: Game, after: Game, id: Str) -> Bool {
  has_turn(before, id)
    and not before.away.has(id)
    and before.proposal is none
    and identical(after, Game {
      ..before,
      seats: after.seats,
      turn: after.turn,
      has_taken_back: false,
      has_taken_down: false,
      step: after.step,
      last_move_at: after.last_move_at,
    })
    and after.seats.size == before.seats.size
    and (every i, seat in before.seats {
      after.seats[i].player_id == seat.player_id
        and after.seats[i].swaps_left + Int(i == before.turn) == seat.swaps_left
    })
}

// ## Counting ants, for claims

pub spec fn tally(ants: [u8], letter: u8) -> Int { ants.count(ant => ant == letter) }

pub spec fn vowels_in(ants: [u8]) -> Int { ants.count(ant => ant is 'A' | 'E' | 'I' | 'O' | 'U') }

// How far a hand is from two vowels in five, in fifths of an ant.
pub spec fn imbalance(vowels: Int, size: Int) -> Int {
  max(5 * vowels - 2 * size, 2 * size - 5 * vowels)
}

// How many ants with this letter the word costs this player.
pub spec fn letter_price(word: Word, id: Str, letter: u8) -> Int {
  if word.author_id == id { tally(new_letters(word), letter) } else { 0 }
}

pub spec fn spent(game: Game, id: Str, letter: u8) -> Int {
  at_stake = if game.proposal?.motion is some(:lay(word)) {
    letter_price(word, id, letter)
  } else {
    0
  }

  in_water = game.fallen.sum(word => letter_price(word, id, letter))
  game.bridge.sum(word => letter_price(word, id, letter)) + in_water + at_stake
}

pub spec fn can_afford(game: Game, word: Word, dealt: [u8]) -> Bool {
  opaque

  every letter in new_letters(word) {
    spent(game, word.author_id, letter) + tally(new_letters(word), letter) <= tally(dealt, letter)
  }
}

// Its author has paid the word's new letters in one game and not in the other, and every other ant
// is where it was.
pub spec fn differ_by_cost(paid: Game, unpaid: Game, word: Word) -> Bool {
  opaque

  every id: Text {
    every letter: u8 {
      spent(paid, id, letter) == spent(unpaid, id, letter) + letter_price(word, id, letter)
    }
  }
}

// How many ants the word costs this player, whatever their letters.
pub spec fn total_price(word: Word, id: Str) -> Int {
  if word.author_id == id { word.text.size - word.overlap } else { 0 }
}

pub spec fn ants_held(game: Game, id: Str) -> Int {
  at_stake = if game.proposal?.motion is some(:lay(word)) { total_price(word, id) } else { 0 }
  in_water = game.fallen.sum(word => total_price(word, id))
  game.setup.hand_size - game.bridge.sum(word => total_price(word, id)) - in_water - at_stake
}

pub spec fn ants_left(game: Game) -> Int { game.seats.sum(seat => ants_held(game, seat.player_id)) }

// No joint is overloaded, no ant crosses that isn't in a hand, and none stays that could cross.
pub spec fn is_result(game: Game, across: Int) -> Bool {
  words = game.bridge
  (every i in 1..words.size { across <= 3 * words[i].overlap })
    and across <= ants_left(game)
    and (across == ants_left(game) or any i in 1..words.size { across == 3 * words[i].overlap })
}

// A figure is given just when the gap is spanned, and it's the right one. soundness.stet shows
// that a spanned bridge never has fewer than two words.
pub spec fn reports_result(game: Game, shown: Int?) -> Bool {
  match shown {
    some(across) => game.stage is :spanned and is_result(game, across)
    none => game.stage is not :spanned or game.bridge.size < 2
  }
}
