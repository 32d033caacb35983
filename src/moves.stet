// The moves that players make. Each takes the `step` that was on the player's screen.
import calls
import server/backend { Tx, User }
import ../share/words
import ./access
import ./game { Game, Proposal, Vote }
import ./rules/terms
import ./state { State }
import ./talk
import ./turns
import ./voting

export mutation propose(user: User, edit db: State, edit tx: Tx, id: Text, step: Int, word: Text) {
  var game = game_at_step(db, user, id, step)
  turns.propose(edit game, user.id, words.tidy(word), access.own_hand(db, user, id).dealt)
  save(edit db, id, game, tx.now)
}

export mutation propose_take_down(user: User, edit db: State, edit tx: Tx, id: Text, step: Int) {
  claim succeeds
    == (open_to(old db, user, id, step) is some(seen)
      and terms.may_move(seen, user.id)
      and terms.may_take_down(seen))
  claim if succeeds {
    db.games.row(id)?.proposal == Proposal { proposer_id: user.id, motion: :take_down }
  }

  var game = game_at_step(db, user, id, step)
  turns.propose_take_down(edit game, user.id)
  save(edit db, id, game, tx.now)
}

export mutation withdraw(user: User, edit db: State, edit tx: Tx, id: Text, step: Int) {
  claim succeeds
    == (open_to(old db, user, id, step)?.proposal is some(open) and open.proposer_id == user.id)
  claim if succeeds { db.games.row(id) is some(saved) and saved.proposal is none }

  var game = game_at_step(db, user, id, step)
  proposal = turns.withdraw(edit game, user.id)
  talk.record_outcome(edit db, id, proposal, game.subject_of(proposal.motion).text, :taken_back)
  save(edit db, id, game, tx.now)
}

export mutation vote(user: User, edit db: State, edit tx: Tx, id: Text, step: Int, choice: Vote) {
  claim succeeds
    == (open_to(old db, user, id, step)?.proposal is some(open) and open.proposer_id != user.id)
  claim if succeeds {
    db.games.row(id) is some(saved) and saved.votes.get(user.id) == choice
  }

  var game = game_at_step(db, user, id, step)
  is_first = not game.votes.has(user.id)
  voting.cast(edit game, user.id, choice)
  settle_vote(edit db, id, edit game)

  // A change of mind only starts the wait again if it closes the vote.
  if is_first or game.step != step { game.last_move_at = tx.now }
  db.games.put(id, game)
}

export mutation pass(user: User, edit db: State, edit tx: Tx, id: Text, step: Int) {
  claim succeeds
    == (open_to(old db, user, id, step) is some(seen) and terms.may_move(seen, user.id))
  claim if succeeds and (old db).games.row(id) is some(seen) {
    db.games.row(id) is some(saved)
      and (saved.turn != seen.turn or terms.are_others_away(seen, seen.turn))
  }

  var game = game_at_step(db, user, id, step)
  turns.pass(edit game, user.id)
  talk.record(edit db, id, user.id, :passed)
  save(edit db, id, game, tx.now)
}

// The game, if it's in play at that step, and the user is at its table.
spec fn open_to(db: State, user: User, id: Str, step: Int) -> Game? {
  game = try db.games.row(id)
  is_present = terms.is_seated(game, user.id) and not game.away.has(user.id)
  if game.stage is :building and game.step == step and is_present { game } else { none }
}

pub fn save(edit db: State, id: Str, take game: Game, now: Moment) {
  game.last_move_at = now
  db.games.put(id, game)
}

// Closes the vote if its outcome is sure, and tells the table.
pub fn settle_vote(edit db: State, id: Str, edit game: Game) {
  proposal = game.proposal else return
  word = game.subject_of(proposal.motion)
  match voting.settle(edit game) {
    :approved => talk.record_outcome(edit db, id, proposal, word.text, :approved)
    :rejected => talk.record_outcome(edit db, id, proposal, word.text, :rejected)
    :undecided => {}
  }
}

pub fn game_at_step(db: State, user: User, id: Str, step: Int) -> Game {
  claim if succeeds { db.games.row(id)?.step == step }

  game = game_in_play(db, user, id)
  if game.step != step {
    fail calls.invalid("The game has moved on since you saw it. Have another look.")
  }

  game
}

pub fn game_in_play(db: State, user: User, id: Str) -> Game {
  game = access.own_game(db, user, id)
  match game.stage {
    :gathering => fail calls.invalid("The ants haven't been dealt yet.")
    :building => game
    :spanned | :called_off => fail calls.invalid("This game is over.")
  }
}
