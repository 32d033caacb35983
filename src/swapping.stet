// Spending a turn to swap awkward ants for new ones.
import calls
import server/backend { After, Tx, User }
import server/private_rows { Private }
import ../share/letters { count_of }
import ../share/setup { max_swap_size }
import ../share/words
import ./access
import ./nest { Nest }
import ./playing
import ./rules/holding
import ./rules/terms { imbalance, tally, vowels_in }
import ./rules/trading
import ./state { Hand, State }
import ./talk { Trade }
import ./turns

export mutation swap(_: User, id: Text, step: Int, ants: Text) -> After<Swap, ()> {
  After(Swap { id, step, leaving: words.tidy(ants).into_bytes(), nest: Nest() })
}

pub data Swap { id: Text, step: Int, leaving: List<u8>, nest: Nest }

pub Swap is backend.Change {
  fn save(self, user: User, edit db: State, edit tx: Tx) {
    claim if succeeds { costs_a_swap(old db, db, @id, user.id) }
    claim if succeeds { trades_the_chosen_ants(old db, db, @id, user.id, @leaving) }
    claim if succeeds { adds_its_line(old db, db, @id, user.id, @leaving) }

    var game = playing.game_at_step(db, user, @id, @step)
    turns.spend_swap(edit game, user.id)

    if not db.hands.has((@id, user.id)) { panic("every player is dealt a hand") }
    hand = access.own_hand(db, user, @id)
    played = game.played_by(user.id)
    trade = @trade(hand.dealt, played, line: talk.next_number(db, @id))
    dealt = after_trade(hand.dealt, trade)
    talk.record(edit db, @id, user.id, :swapped(trade.given_up.size))
    db.hands.put((@id, user.id), Private(user.id, Hand { dealt, trades: hand.trades + [trade] }))
    playing.save_and_time_wait(edit db, @id, game, tx.now)
    prove db.games.row(@id)?.played_by(user.id) == played
  }
}

// Draws new ants for the chosen ones. `dealt` has all of the player's, including those `played`.
fn Swap.trade(self, dealt: [u8], played: [u8], line: Int) -> Trade {
  claim if succeeds { result.line == line and lists_in_order(result, @leaving) }
  claim if succeeds {
    spec traded = after_trade(dealt, result)
    holding.is_fair_swap(dealt, traded, played)
      and loses_only(dealt, traded, @leaving)
      and draws_best_mix(dealt, traded, played, @leaving)
      and trading.names_the_change(result, dealt, traded)
  }

  claim if succeeds and letters.can_pay(dealt, played) {
    letters.can_pay(after_trade(dealt, result), played)
  }

  hand = letters.without(dealt, played)
  if not (1 <= @leaving.size <= max_swap_size and letters.can_pay(hand, @leaving)) {
    fail calls.invalid("Choose up to {max_swap_size} ants from your own hand.")
  }

  recruits = @nest.without(@leaving).recruits(letters.without(hand, @leaving), @leaving.size)
  prove every letter in @leaving { tally(recruits, letter) == 0 }
  trade = Trade { line, given_up: in_order(@leaving), drawn: in_order(recruits) }
  proof changes_by_just_its_ants(dealt, trade)
  trade
}

fn in_order(ants: [u8]) -> List<u8> {
  claim is_alphabetical(result) and result.size == ants.size
  claim vowels_in(result) == vowels_in(ants)
  claim every letter: u8 { tally(result, letter) == tally(ants, letter) }

  ants.sorted()
}

fn after_trade(dealt: [u8], trade: Trade) -> List<u8> {
  claim if letters.can_pay(dealt, trade.given_up) {
    result.size == dealt.size - trade.given_up.size + trade.drawn.size
      and vowels_in(result) == vowels_in(dealt) - vowels_in(trade.given_up) + vowels_in(trade.drawn)
      and every letter: u8 {
        tally(result, letter)
          == tally(dealt, letter) - tally(trade.given_up, letter) + tally(trade.drawn, letter)
      }
  }

  letters.without(dealt, trade.given_up) + trade.drawn
}

// ## The terms of the claims above

spec fn costs_a_swap(before: State, after: State, id: Str, player_id: Str) -> Bool {
  before.games.row(id) is some(seen)
    and after.games.row(id) is some(saved)
    and terms.spends_just_a_swap(seen, saved, player_id)
}

// The hand loses just those ants, and no other draw would leave it nearer to two vowels in five.
spec fn trades_the_chosen_ants(
  before: State,
  after: State,
  id: Str,
  player_id: Str,
  leaving: [u8],
) -> Bool {
  saved = after.games.row(id) else return false
  was = holding.ants_in(before.hands.row((id, player_id)))
  now = holding.ants_in(after.hands.row((id, player_id)))
  holding.is_fair_swap(was, now, saved.played_by(player_id))
    and loses_only(was, now, leaving)
    and draws_best_mix(was, now, saved.played_by(player_id), leaving)
}

// The hand keeps one more trade, which names its change and belongs to a new line of the talk.
spec fn adds_its_line(before: State, after: State, id: Str, player_id: Str, leaving: [u8]) -> Bool {
  (was, now) = (before.hands.row((id, player_id)), after.hands.row((id, player_id)))
  (earlier, trades) = (trading.trades_in(was), trading.trades_in(now))
  trades.size == earlier.size + 1
    and trades[..earlier.size] == earlier
    and trades.last() is some(trade)
    and lists_in_order(trade, leaving)
    and trading.names_the_change(trade, holding.ants_in(was), holding.ants_in(now))
    and trade.line == talk.next_number(before, id)
    and after.talk.row((id, trade.line)) is some(entry)
    and entry.player_id == player_id
    and entry.event == :swapped(trade.given_up.size)
}

// Every ant that's given up leaves the hand, none with its letter comes in, and no other leaves.
spec fn loses_only(before: [u8], after: [u8], leaving: [u8]) -> Bool {
  every letter: u8 {
    max(0, tally(before, letter) - tally(after, letter)) == tally(leaving, letter)
  }
}

// `before` and `after` include the ants that were played, which a sound hand has always paid for.
spec fn draws_best_mix(before: [u8], after: [u8], played: [u8], leaving: [u8]) -> Bool {
  if not letters.can_pay(before, played) { return true }
  size = after.size - played.size
  held = vowels_in(after) - vowels_in(played)
  kept = vowels_in(before) - vowels_in(played) - vowels_in(leaving)
  every other in kept..=kept + leaving.size { imbalance(held, size) <= imbalance(other, size) }
}

// The trade gives up the very ants that were chosen, and has both lists in alphabetical order.
spec fn lists_in_order(trade: Trade, leaving: [u8]) -> Bool {
  trade.given_up.size == leaving.size
    and (every letter: u8 { tally(trade.given_up, letter) == tally(leaving, letter) })
    and is_alphabetical(trade.given_up)
    and is_alphabetical(trade.drawn)
}

spec fn is_alphabetical(ants: [u8]) -> Bool {
  every i in 1..ants.size { ants[i - 1] <= ants[i] }
}

// If no letter is both given up and drawn, the two lists are all that the hand loses and gains.
proof fn changes_by_just_its_ants(dealt: [u8], trade: Trade) {
  require letters.can_pay(dealt, trade.given_up)
  require every letter: u8 {
    tally(trade.given_up, letter) == 0 or tally(trade.drawn, letter) == 0
  }

  claim trading.names_the_change(trade, dealt, after_trade(dealt, trade))

  spec traded = after_trade(dealt, trade)
  spec lost = letters.without(dealt, traded)
  spec gained = letters.without(traded, dealt)
  prove every letter: u8 { count_of(trade.given_up, letter) == count_of(lost, letter) }
  prove every letter: u8 { count_of(trade.drawn, letter) == count_of(gained, letter) }
}
