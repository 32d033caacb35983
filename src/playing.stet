// What the routes share from the deal on: getting a game, closing its vote and saving it.
import calls
import server/backend { User }
import ./access
import ./game { Game }
import ./state { State }
import ./talk
import ./voting

pub fn game_in_play(db: State, user: User, id: Str) -> Game {
  game = access.own_game(db, user, id)
  match game.stage {
    :gathering => fail calls.invalid("The ants haven't been dealt yet.")
    :building => game
    :spanned | :called_off => fail calls.invalid("This game is over.")
  }
}

pub fn game_at_step(db: State, user: User, id: Str, step: Int) -> Game {
  claim if succeeds { db.games.row(id)?.step == step }

  game = game_in_play(db, user, id)
  if game.step != step {
    fail calls.invalid("The game has moved on since you saw it. Have another look.")
  }

  game
}

// Closes the vote if its outcome is sure, and tells the table.
pub fn settle_vote(edit db: State, id: Str, edit game: Game) {
  proposal = game.proposal else return
  word = game.subject_of(proposal.motion)
  match voting.settle(edit game) {
    :approved => talk.record_outcome(edit db, id, proposal, word.text, :approved)
    :rejected => talk.record_outcome(edit db, id, proposal, word.text, :rejected)
    :undecided => {}
  }
}

// The deal and every later change save a game by this, and it alone restarts the two minutes.
// A game that's still gathering has no wait to time, so seats and sliders use `db.games.put`.
pub fn save_and_time_wait(edit db: State, id: Str, take game: Game, now: Moment) {
  has_got_on = db.games.read(id, saved => game.has_got_on_since(saved))
    else panic("a game is added by home.add_game, and never removed")
  if has_got_on { game.last_move_at = now }
  db.games.put(id, game)
}
