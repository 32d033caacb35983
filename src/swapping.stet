// Spending a turn to swap awkward ants for new ones.
import calls
import server/backend { After, Tx, User }
import server/private_rows { Private }
import ../share/letters
import ../share/setup { max_swap_size }
import ../share/words
import ./access
import ./nest { Nest }
import ./playing
import ./rules/holding
import ./rules/soundness
import ./rules/terms { imbalance, tally, vowels_in }
import ./rules/trading
import ./state { Hand, State }
import ./talk { Trade }
import ./turns

export mutation swap(_: User, id: Text, step: Int, ants: Text) -> After<Swap, ()> {
  After(Swap { id, step, leaving: words.tidy(ants).into_bytes(), nest: Nest() })
}

pub data Swap { id: Text, step: Int, leaving: List<u8>, nest: Nest }

pub Swap is backend.Change {
  fn save(self, user: User, edit db: State, edit tx: Tx) {
    spec was = holding.ants_in((old db).hands.row((@id, user.id)))
    claim if succeeds and db.games.row(@id) is some(saved) {
      spec now = holding.ants_in(db.hands.row((@id, user.id)))
      holding.is_fair_swap(was, now, saved.played_by(user.id)) and gives_up(was, now, @leaving)
    }

    // No other draw would leave the saved hand nearer to two vowels in five.
    claim if succeeds and db.games.row(@id) is some(saved) {
      spec now = holding.ants_in(db.hands.row((@id, user.id)))
      draws_best_mix(was, now, saved.played_by(user.id), @leaving)
    }

    // Its line names the very ants that were chosen, and has both lists in alphabetical order.
    claim if succeeds {
      trading.trades_in(db.hands.row((@id, user.id))).last() is some(trade)
        and (every letter: u8 { tally(trade.given_up, letter) == tally(@leaving, letter) })
        and is_alphabetical(trade.given_up)
        and is_alphabetical(trade.drawn)
    }

    // Those letters are added to the hand's, and belong to a line that's new.
    claim if succeeds {
      spec earlier = trading.trades_in((old db).hands.row((@id, user.id)))
      spec stored = db.hands.row((@id, user.id))
      spec trades = trading.trades_in(stored)
      trades.size == earlier.size + 1
        and trades[..earlier.size] == earlier
        and trades.last() is some(trade)
        and trading.names_the_change(trade, was, holding.ants_in(stored))
        and trade.line == talk.next_number(old db, @id)
        and db.talk.row((@id, trade.line)) is some(entry)
        and entry.player_id == user.id
        and entry.event == :swapped(trade.given_up.size)
    }

    // Spending a swap edits a seat, but not who is in it.
    claim if succeeds and (old db).games.row(@id) is some(seen) {
      db.games.row(@id) is some(saved)
        and saved.seats.size == seen.seats.size
        and every i, seat in seen.seats { saved.seats[i].player_id == seat.player_id }
    }

    // So whoever laid a word, standing or fallen, still has their seat.
    claim if succeeds
        and (old db).games.row(@id) is some(seen)
        and soundness.seats_each_player_once(seen) {
      db.games.row(@id) is some(saved) and soundness.seats_each_player_once(saved)
    }

    var game = playing.game_at_step(db, user, @id, @step)
    spec seen = game
    turns.spend_swap(edit game, user.id)
    prove every player_id: Text {
      terms.is_seated(game, player_id) == terms.is_seated(seen, player_id)
    }

    prove if soundness.seats_each_player_once(seen) { soundness.seats_each_player_once(game) }

    if not db.hands.has((@id, user.id)) { panic("every player is dealt a hand") }
    hand = access.own_hand(db, user, @id)
    dealt = @trade(hand.dealt, game.played_by(user.id))
    trade = @name_ants(talk.next_number(db, @id), hand.dealt, dealt)
    talk.record(edit db, @id, user.id, :swapped(@leaving.size))
    db.hands.put((@id, user.id), Private(user.id, Hand { dealt, trades: hand.trades + [trade] }))
    playing.save_and_time_wait(edit db, @id, game, tx.now)
  }
}

// Returns all of the player's ants after the swap, including those that they've played.
fn Swap.trade(self, dealt: [u8], played: [u8]) -> List<u8> {
  claim if succeeds { holding.is_fair_swap(dealt, result, played) }
  claim if succeeds and letters.can_pay(dealt, played) { letters.can_pay(result, played) }
  claim if succeeds { gives_up(dealt, result, @leaving) }
  claim if succeeds { loses_only(dealt, result, @leaving) }
  claim if succeeds { draws_best_mix(dealt, result, played, @leaving) }

  hand = letters.without(dealt, played)
  if not (1 <= @leaving.size <= max_swap_size and letters.can_pay(hand, @leaving)) {
    fail calls.invalid("Choose up to {max_swap_size} ants from your own hand.")
  }

  recruits = @nest.without(@leaving).recruits(letters.without(hand, @leaving), @leaving.size)
  prove every letter in @leaving { tally(recruits, letter) == 0 }
  traded = letters.without(dealt, @leaving) + recruits
  prove letters.can_pay(@leaving, letters.without(dealt, traded))
  traded
}

// Says what the swap traded, given the player's ants before and after it.
fn Swap.name_ants(self, line: Int, before: [u8], after: [u8]) -> Trade {
  claim result.line == line and result.given_up.size == @leaving.size
  claim is_alphabetical(result.given_up) and is_alphabetical(result.drawn)
  claim every letter: u8 { tally(result.given_up, letter) == tally(@leaving, letter) }

  claim if loses_only(before, after, @leaving) { trading.names_the_change(result, before, after) }

  (given_up, drawn) = (@leaving.sorted(), letters.without(after, before).sorted())
  prove every letter: u8 {
    letters.count_of(given_up, letter) == letters.count_of(@leaving, letter)
  }

  prove every letter: u8 {
    letters.count_of(drawn, letter) == letters.count_of(letters.without(after, before), letter)
  }

  prove if loses_only(before, after, @leaving) {
    every letter: u8 {
      letters.count_of(given_up, letter) == letters.count_of(letters.without(before, after), letter)
    }
  }

  Trade { line, given_up, drawn }
}

// Every ant that's given up leaves the hand, and none with its letter comes in.
spec fn gives_up(before: [u8], after: [u8], leaving: [u8]) -> Bool {
  every letter in leaving {
    tally(after, letter) == tally(before, letter) - tally(leaving, letter)
  }
}

spec fn loses_only(before: [u8], after: [u8], leaving: [u8]) -> Bool {
  every letter: u8 {
    max(0, tally(before, letter) - tally(after, letter)) == tally(leaving, letter)
  }
}

// `before` and `after` include the ants that were played, which a sound hand has always paid for.
spec fn draws_best_mix(before: [u8], after: [u8], played: [u8], leaving: [u8]) -> Bool {
  if not letters.can_pay(before, played) { return true }
  size = after.size - played.size
  held = vowels_in(after) - vowels_in(played)
  kept = vowels_in(before) - vowels_in(played) - vowels_in(leaving)
  every other in kept..=kept + leaving.size { imbalance(held, size) <= imbalance(other, size) }
}

spec fn is_alphabetical(ants: [u8]) -> Bool {
  every i in 1..ants.size { ants[i - 1] <= ants[i] }
}
