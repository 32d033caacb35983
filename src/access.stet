// Who may see and do what. Queries and mutations get their rows from these functions, and don't
// test the user themselves.
import calls
import server/backend { User }
import server/private_rows
import ../share/codes
import ./game { Game }
import ./state { Hand, State }

// The games that the user has a seat in, with their ids, newest first.
pub fn own_games(db: State, user: User) -> List<(Text, Game)> {
  db.games.all_with_key(it => it.player, user.id).reversed().to_list()
}

// A stranger can't tell a game that isn't theirs from one that doesn't exist.
pub fn own_game(db: State, user: User, id: Str) -> Game {
  claim succeeds == (db.games.get(id) is some(saved) and saved.has_player(user.id))

  if db.games.get(id) is some(game) and game.has_player(user.id) { return game }
  fail calls.not_found("You don't have a seat in that game.")
}

pub fn hosted_game(db: State, user: User, id: Str) -> Game {
  game = own_game(db, user, id)
  if game.host_id != user.id { fail calls.forbidden("Only the host can do that.") }
  game
}

pub fn may_call_off(game: Game, user: User) -> Bool {
  game.host_id == user.id and not game.is_over()
}

pub fn may_ask_to_end(game: Game, user: User) -> Bool {
  game.stage is :building and game.away.has(game.host_id) and not game.away.has(user.id)
}

// Returns the game and its id, to anyone who has its code.
pub fn game_by_code(db: State, code: Str) -> (Text, Game) {
  db.games.find(it => it.code, codes.tidy(code))
    else fail calls.not_found("No game has that code. Ask the host to send it again.")
}

// The user's hand in a game, which is empty before the deal.
pub fn own_hand(db: State, user: User, id: Str) -> Hand {
  claim before private_rows.read_as(owner) { owner == user.id }

  stored = db.hands.get((id, user.id)) else return Hand { dealt: [] }
  stored.read(private_rows.read_as(user.id)) else panic("a hand is saved under its owner")
}
