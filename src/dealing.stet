// The deal, which begins a game.
import calls { Seen }
import server/backend { After, Tx, User }
import server/private_rows { Private }
import server/store
import ../share/setup { max_players }
import ./access
import ./game { Game }
import ./lobby
import ./moves
import ./nest { Nest }
import ./rules/holding
import ./rules/terms
import ./state { Hand, State }

// A transaction can't draw random numbers, so this shuffles a nest for every possible seat first.
// `players` has the ids that the host saw, so nobody is dealt in or left out by surprise.
export mutation deal(_: User, id: Text, players: Seen<List<Text>>) -> After<Deal, ()> {
  After(Deal { id, players, nests: List.filled_by(max_players, _ => Nest()) })
}

data Deal { id: Text, players: Seen<List<Text>>, nests: List<Nest> }

Deal is backend.Change {
  fn save(self, user: User, edit db: State, edit tx: Tx) {
    var game = access.hosted_game(db, user, @id)
    lobby.check_is_gathering(game)
    @players.check_unchanged(
      game.seats.map(seat => seat.player_id),
      message: "Someone has just come or gone. Check the players, and deal again.",
    )
    if game.setup.why_not_ready(game.seats.size) is some(reason) { fail calls.invalid(reason) }

    @hand_out(edit db.hands, game)
    game.stage = :building
    moves.save(edit db, @id, game, tx.now)
  }
}

fn Deal.hand_out(self, edit hands: store.Table<(Text, Text), Private<Hand>>, game: Game) {
  claim every key: (Text, Text) {
    identical(hands.row(key), (old hands).row(key))
      or ((old hands).row(key) is none and is_full_hand(@id, game, key, hands.row(key)))
  }

  for position, seat in game.seats {
    dealt = @nests[position].recruits([], game.setup.hand_size)
    hands.insert((@id, seat.player_id), Private(seat.player_id, Hand { dealt }))
  }
}

spec fn is_full_hand(id: Str, game: Game, key: (Text, Text), row: Private<Hand>?) -> Bool {
  stored = row else return false
  key.0 == id
    and key.1 == stored.owner
    and terms.is_seated(game, stored.owner)
    and holding.size_of(stored) == game.setup.hand_size
}
