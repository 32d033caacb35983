// A game as one of its players sees it.
import server/backend { User }
import ../share/setup { Setup }
import ./access
import ./account
import ./game { Game, Seat, Stage }
import ./state { State }

pub data Player { key id: Text, name: Text, is_host: Bool }

// A player is named by their position in `players`.
pub data Board {
  id: Text,
  name: Text,
  code: Text,
  setup: Setup,
  stage: Stage,
  players: List<Player>,
  me: Int,
  hand: Text,  // in alphabetical order
}

export query show(user: User, db: State, id: Text) -> Board {
  game = access.own_game(db, user, id)
  Board {
    id,
    name: game.name,
    code: game.code,
    setup: game.setup,
    stage: game.stage,
    players: game.seats.map(seat => shown_player(db, game, seat)),
    me: position_of(game, user.id),
    hand: access.own_ants(db, user, id).sorted().utf8_lossy(),
  }
}

fn shown_player(db: State, game: Game, seat: Seat) -> Player {
  id = seat.player_id
  Player { id, name: account.name_of(db, id), is_host: id == game.host_id }
}

fn position_of(game: Game, player_id: Str) -> Int {
  game.seat_of(player_id) else panic("a game only names its own players")
}
