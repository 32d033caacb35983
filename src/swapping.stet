// Spending a turn to swap awkward ants for new ones.
import calls
import server/backend { After, Tx, User }
import server/private_rows { Private }
import ../share/letters
import ../share/setup { max_swap_size }
import ../share/words
import ./access
import ./moves
import ./nest { Nest }
import ./rules/holding
import ./rules/soundness
import ./rules/terms { tally }
import ./state { Hand, State }
import ./talk { Trade }
import ./turns

export mutation swap(_: User, id: Text, step: Int, ants: Text) -> After<Swap, ()> {
  After(Swap { id, step, leaving: words.tidy(ants).into_bytes(), nest: Nest() })
}

pub data Swap { id: Text, step: Int, leaving: List<u8>, nest: Nest }

pub Swap is backend.Change {
  fn save(self, user: User, edit db: State, edit tx: Tx) {
    spec was = holding.ants_in((old db).hands.row((@id, user.id)))
    claim if succeeds and db.games.row(@id) is some(saved) {
      spec now = holding.ants_in(db.hands.row((@id, user.id)))
      holding.is_fair_swap(was, now, saved.played_by(user.id)) and gives_up(was, now, @leaving)
    }

    // Spending a swap edits a seat, but not who is in it.
    claim if succeeds and (old db).games.row(@id) is some(seen) {
      db.games.row(@id) is some(saved)
        and saved.seats.size == seen.seats.size
        and every i, seat in seen.seats { saved.seats[i].player_id == seat.player_id }
    }

    // So whoever laid a word, standing or fallen, still has their seat.
    claim if succeeds
        and (old db).games.row(@id) is some(seen)
        and soundness.seats_each_player_once(seen) {
      db.games.row(@id) is some(saved) and soundness.seats_each_player_once(saved)
    }

    var game = moves.game_at_step(db, user, @id, @step)
    spec seen = game
    turns.spend_swap(edit game, user.id)
    prove every player_id: Text {
      terms.is_seated(game, player_id) == terms.is_seated(seen, player_id)
    }

    if not db.hands.has((@id, user.id)) { panic("every player is dealt a hand") }
    hand = access.own_hand(db, user, @id)
    dealt = @trade(hand.dealt, game.played_by(user.id))
    trade = Trade {
      line: talk.next_number(db, @id),
      given_up: @leaving.sorted(),
      drawn: letters.without(dealt, letters.without(hand.dealt, @leaving)).sorted(),
    }

    swapped = Hand { dealt, trades: hand.trades + [trade] }
    db.hands.put((@id, user.id), Private(user.id, swapped))
    talk.record(edit db, @id, user.id, :swapped(@leaving.size))
    moves.save(edit db, @id, game, tx.now)
  }
}

// Returns all of the player's ants after the swap, including those that they've played.
fn Swap.trade(self, dealt: [u8], played: [u8]) -> List<u8> {
  claim if succeeds { holding.is_fair_swap(dealt, result, played) }
  claim if succeeds and letters.can_pay(dealt, played) { letters.can_pay(result, played) }
  claim if succeeds { gives_up(dealt, result, @leaving) }

  hand = letters.without(dealt, played)
  if not (1 <= @leaving.size <= max_swap_size and letters.can_pay(hand, @leaving)) {
    fail calls.invalid("Choose up to {max_swap_size} ants from your own hand.")
  }

  recruits = @nest.without(@leaving).recruits(letters.without(hand, @leaving), @leaving.size)
  prove every letter in @leaving { tally(recruits, letter) == 0 }
  traded = letters.without(dealt, @leaving) + recruits
  prove letters.can_pay(@leaving, letters.without(dealt, traded))
  traded
}

// Every ant that's given up leaves the hand, and none with its letter comes in.
spec fn gives_up(before: [u8], after: [u8], leaving: [u8]) -> Bool {
  every letter in leaving {
    tally(after, letter) == tally(before, letter) - tally(leaving, letter)
  }
}
