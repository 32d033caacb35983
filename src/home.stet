// The first screen's list of games, and hosting a new one.
import calls
import time
import server/backend { Tx, User }
import ../share/codes
import ../share/setup { GameName, Setup }
import ./access
import ./account
import ./board { PlayedWord }
import ./game { Game, Seat, Stage }
import ./rules/terms
import ./state { State }

// Games are kept for good, so this stops one account from filling the server.
const max_games_per_day = 100

pub data ListedGame {
  key id: Text,
  name: Text,
  players: List<Text>,
  stage: Stage,
  gap: Int,
  words: List<PlayedWord>,
  needs_me: Bool,
  ants_across: Int?,
}

export query games(user: User, db: State) -> List<ListedGame> {
  claim succeeds and every listed in result {
    db.games.row(listed.id) is some(saved)
      and terms.is_seated(saved, user.id)
      and terms.reports_result(saved, listed.ants_across)
  }

  // "Your move" is as on the board, so a stalled vote calls its players back from here too.
  claim succeeds and every listed in result {
    db.games.row(listed.id) is some(saved)
      and listed.needs_me == terms.is_needed(saved, user.id)
      and (listed.needs_me or not terms.could_end_stall(saved, user.id))
  }

  access.own_games(db, user).map(((id, game)) => ListedGame {
    id,
    name: game.name,
    players: game.seats.map(seat => account.name_of(db, seat.player_id)),
    stage: game.stage,
    gap: game.setup.gap,
    words: game.bridge.map(word => board.shown_word(game, word)),
    needs_me: game.needs(user.id),
    ants_across: game.ants_across(),
  })
}

// Returns the new game's id.
export mutation host(user: User, edit db: State, edit tx: Tx, name: GameName) -> Text {
  add_game(edit db, edit tx, user, name, Setup {}).0
}

// Returns the game's id and its code.
pub fn add_game(
  edit db: State,
  edit tx: Tx,
  user: User,
  name: GameName,
  chosen: Setup,
) -> (Text, Text) {
  today = time.date(tx.now)
  if db.games.count_by(it => it.hosted, (user.id, today)) >= max_games_per_day {
    fail calls.invalid(
      "You've hosted {max_games_per_day} games today. Ask a friend to host this one."
    )
  }

  (id, code) = (tx.new_id(), codes.from_id(tx.new_id()))
  seats: List<Seat> = [Seat { player_id: user.id }]
  db.games.insert(id, Game { name, host_id: user.id, hosted_on: today, code, setup: chosen, seats })
  (id, code)
}
