// The deal, which begins a game.
import calls { Seen }
import server/backend { After, Tx, User }
import server/private_rows { Private }
import server/store
import ../share/setup { Setup, max_players }
import ./access
import ./game { Game }
import ./lobby
import ./nest { Nest }
import ./playing
import ./rules/holding
import ./rules/trading
import ./state { Hand, State }

// All that a deal fixes for good.
pub data Lineup { player_ids: List<Text>, setup: Setup }

// A transaction can't draw random numbers, so this shuffles a nest for every possible seat first.
export mutation deal(_: User, id: Text, seen: Seen<Lineup>) -> After<Deal, ()> {
  After(Deal { id, seen, nests: List.filled_by(max_players, _ => Nest()) })
}

pub data Deal { id: Text, seen: Seen<Lineup>, nests: List<Nest> }

pub Deal is backend.Change {
  fn save(self, user: User, edit db: State, edit tx: Tx) {
    // A game begins with just the players, gap and size of hand that its host saw.
    claim if succeeds {
      db.games.row(@id) is some(saved)
        and saved.stage is :building
        and saved.seats.map(seat => seat.player_id) == @seen.value.player_ids
        and saved.setup == @seen.value.setup
    }

    var game = access.hosted_game(db, user, @id)
    lobby.check_is_gathering(game)
    @seen.check_unchanged(
      Lineup { player_ids: game.seats.map(seat => seat.player_id), setup: game.setup },
      message: "The players or the sliders aren't as you saw them. Have another look, and deal again.",
    )
    if game.setup.why_not_ready(game.seats.size) is some(reason) { fail calls.invalid(reason) }

    hand_out(edit db.hands, @id, @draw_hands(game))
    game.stage = :building
    playing.save_and_time_wait(edit db, @id, game, tx.now)
  }
}

fn Deal.draw_hands(self, game: Game) -> Map<Text, Private<Hand>> {
  claim every seat in game.seats { result.has(seat.player_id) }
  claim every player_id, hand in result {
    game.has_player(player_id)
      and hand.owner == player_id
      and holding.size_of(hand) == game.setup.hand_size
      and trading.trades_in(hand).is_empty()
  }

  var drawn = Map<Text, Private<Hand>>()
  for position, seat in game.seats {
    dealt = @nests[position].new_hand(game.setup.hand_size)
    drawn[seat.player_id] = Private(seat.player_id, Hand { dealt })
  }

  drawn
}

fn hand_out(
  edit hands: store.Table<(Text, Text), Private<Hand>>,
  id: Str,
  drawn: Map<Text, Private<Hand>>,
) {
  claim every key: (Text, Text) {
    if key.0 == id and drawn.has(key.1) {
      (old hands).row(key) is none and identical(hands.row(key), drawn.get(key.1))
    } else {
      identical(hands.row(key), (old hands).row(key))
    }
  }

  for player_id, hand in drawn {
    invariant every key: (Text, Text) {
      if key.0 == id and drawn.has(key.1) and not _rest.has(key.1) {
        (old hands).row(key) is none and identical(hands.row(key), drawn.get(key.1))
      } else {
        identical(hands.row(key), (old hands).row(key))
      }
    }

    hands.insert((id, player_id), hand)
  }
}
