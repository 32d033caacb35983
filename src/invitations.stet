// Taking a seat in a friend's game, by its code.
import calls
import server/backend { User }
import ../share/codes
import ../share/setup { max_players }
import ./access
import ./account
import ./game { Game, Seat }
import ./state { State }

// All that the code shows to someone who isn't playing.
pub data Invitation { name: Text, host: Text, gap: Int, offer: Offer }

pub type Offer = free_seat | seated(game_id: Text) | closed(reason: Text)

export query read(user: User, db: State, code: Text) -> Invitation {
  (id, game) = access.game_by_code(db, code)
  offer: Offer = if game.has_player(user.id) {
    :seated(id)
  } else if why_closed(game) is some(reason) {
    :closed(reason)
  } else {
    :free_seat
  }

  Invitation {
    name: game.name,
    host: account.name_of(db, game.host_id),
    gap: game.setup.gap,
    offer,
  }
}

// Returns the game's id.
export mutation accept(user: User, edit db: State, code: Text) -> Text {
  // A code only opens the game that has it now.
  claim every other: Text {
    identical(db.games.row(other), (old db).games.row(other))
      or (old db).games.row(other)?.code == codes.tidy(code)
  }

  (id, game) = access.game_by_code(db, code)
  take_seat(edit db, user, id, game)
  id
}

pub fn take_seat(edit db: State, user: User, id: Str, take game: Game) {
  if game.has_player(user.id) { return }
  if why_closed(game) is some(reason) { fail calls.invalid(reason) }

  game.seats.push(Seat { player_id: user.id })
  db.games.put(id, game)
}

pub fn is_open_to(game: Game, user: User) -> Bool {
  if game.has_player(user.id) { not game.is_over() } else { why_closed(game) is none }
}

fn why_closed(game: Game) -> Str? {
  match game.stage {
    :gathering if game.seats.size < max_players => none
    :gathering => "Every seat in this game is taken."
    :building => "This game has already begun."
    :spanned | :called_off => "This game is over."
  }
}
