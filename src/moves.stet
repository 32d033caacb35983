// The moves that players make. Each takes the `step` that was on the player's screen.
import server/backend { Tx, User }
import ../share/words
import ./access
import ./game { Game, Proposal, Vote }
import ./playing
import ./rules/terms
import ./state { State }
import ./talk
import ./turns
import ./voting

export mutation propose(user: User, edit db: State, edit tx: Tx, id: Text, step: Int, word: Text) {
  var game = playing.game_at_step(db, user, id, step)
  turns.propose(edit game, user.id, words.tidy(word), access.own_hand(db, user, id).dealt)
  playing.save_and_time_wait(edit db, id, game, tx.now)
}

export mutation propose_take_down(user: User, edit db: State, edit tx: Tx, id: Text, step: Int) {
  claim succeeds
    == (open_to(old db, user, id, step) is some(seen)
      and terms.may_move(seen, user.id)
      and terms.may_take_down(seen))
  claim if succeeds {
    db.games.row(id)?.proposal == Proposal { proposer_id: user.id, motion: :take_down }
  }

  var game = playing.game_at_step(db, user, id, step)
  turns.propose_take_down(edit game, user.id)
  playing.save_and_time_wait(edit db, id, game, tx.now)
}

export mutation withdraw(user: User, edit db: State, edit tx: Tx, id: Text, step: Int) {
  claim succeeds
    == (open_to(old db, user, id, step)?.proposal is some(open) and open.proposer_id == user.id)
  claim if succeeds { db.games.row(id) is some(saved) and saved.proposal is none }

  var game = playing.game_at_step(db, user, id, step)
  proposal = turns.withdraw(edit game, user.id)
  talk.record_outcome(edit db, id, proposal, game.subject_of(proposal.motion).text, :taken_back)
  playing.save_and_time_wait(edit db, id, game, tx.now)
}

export mutation vote(user: User, edit db: State, edit tx: Tx, id: Text, step: Int, choice: Vote) {
  claim succeeds
    == (open_to(old db, user, id, step)?.proposal is some(open) and open.proposer_id != user.id)
  claim if succeeds {
    db.games.row(id) is some(saved) and saved.votes.get(user.id) == choice
  }

  var game = playing.game_at_step(db, user, id, step)
  voting.cast(edit game, user.id, choice)
  playing.settle_vote(edit db, id, edit game)
  playing.save_and_time_wait(edit db, id, game, tx.now)
}

export mutation pass(user: User, edit db: State, edit tx: Tx, id: Text, step: Int) {
  claim succeeds
    == (open_to(old db, user, id, step) is some(seen) and terms.may_move(seen, user.id))
  claim if succeeds and (old db).games.row(id) is some(seen) {
    db.games.row(id) is some(saved)
      and (saved.turn != seen.turn or terms.are_others_away(seen, seen.turn))
  }

  var game = playing.game_at_step(db, user, id, step)
  turns.pass(edit game, user.id)
  talk.record(edit db, id, user.id, :passed)
  playing.save_and_time_wait(edit db, id, game, tx.now)
}

// The game, if it's in play at that step, and the user is at its table.
spec fn open_to(db: State, user: User, id: Str, step: Int) -> Game? {
  game = try db.games.row(id)
  is_present = terms.is_seated(game, user.id) and not game.away.has(user.id)
  if game.stage is :building and game.step == step and is_present { game } else { none }
}
