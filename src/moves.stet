// The moves that players make. Each takes the `step` that was on the player's screen.
import calls
import server/backend { User }
import ../share/words
import ./access
import ./game { Game, Vote }
import ./state { State }
import ./turns
import ./voting

export mutation propose(user: User, edit db: State, id: Text, step: Int, word: Text) {
  var game = game_at_step(db, user, id, step)
  turns.propose(edit game, user.id, words.tidy(word), access.own_ants(db, user, id))
  db.games.put(id, game)
}

export mutation withdraw(user: User, edit db: State, id: Text, step: Int) {
  var game = game_at_step(db, user, id, step)
  turns.withdraw(edit game, user.id)
  db.games.put(id, game)
}

export mutation vote(user: User, edit db: State, id: Text, step: Int, choice: Vote) {
  var game = game_at_step(db, user, id, step)
  voting.cast(edit game, user.id, choice)
  _ = voting.settle(edit game)
  db.games.put(id, game)
}

export mutation pass(user: User, edit db: State, id: Text, step: Int) {
  var game = game_at_step(db, user, id, step)
  turns.pass(edit game, user.id)
  db.games.put(id, game)
}

fn game_at_step(db: State, user: User, id: Str, step: Int) -> Game {
  game = game_in_play(db, user, id)
  if game.step != step {
    fail calls.invalid("The game has moved on since you saw it. Have another look.")
  }

  game
}

pub fn game_in_play(db: State, user: User, id: Str) -> Game {
  game = access.own_game(db, user, id)
  match game.stage {
    :gathering => fail calls.invalid("The ants haven't been dealt yet.")
    :building => game
    :spanned | :called_off => fail calls.invalid("This game is over.")
  }
}
