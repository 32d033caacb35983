// Getting a game ready, while its players gather.
import calls
import server/backend { Tx, User }
import ../share/codes
import ../share/setup { Gap, HandSize }
import ./access
import ./game { Game }
import ./state { State }

export mutation set_gap(user: User, edit db: State, id: Text, gap: Gap) {
  var game = access.hosted_game(db, user, id)
  check_is_gathering(game)
  game.setup.gap = gap
  db.games.put(id, game)
}

export mutation set_hand_size(user: User, edit db: State, id: Text, hand_size: HandSize) {
  var game = access.hosted_game(db, user, id)
  check_is_gathering(game)
  game.setup.hand_size = hand_size
  db.games.put(id, game)
}

export mutation leave(user: User, edit db: State, id: Text) {
  var game = access.own_game(db, user, id)
  unseat(edit game, user.id)
  db.games.put(id, game)
}

// The code changes too, or they could sit straight back down.
export mutation remove_player(user: User, edit db: State, edit tx: Tx, id: Text, player_id: Text) {
  var game = access.hosted_game(db, user, id)
  unseat(edit game, player_id)
  game.removed.add(player_id)
  if game.first_code is none { game.first_code = game.code }
  game.code = codes.from_id(tx.new_id())
  db.games.put(id, game)
}

fn unseat(edit game: Game, player_id: Str) {
  check_is_gathering(game)
  if player_id == game.host_id {
    fail calls.invalid("The host can't leave, but can call the game off.")
  }

  position = game.seat_of(player_id) else fail calls.not_found("That player has already left.")
  _ = game.seats.remove(position)
}

pub fn check_is_gathering(game: Game) {
  match game.stage {
    :gathering => {}
    :building => fail calls.invalid("The ants have already been dealt.")
    :spanned | :called_off => fail calls.invalid("This game is over.")
  }
}
