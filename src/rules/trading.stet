// The letters that a hand keeps for its swaps' lines in the talk.
import server/private_rows { Private }
import server/saved_state { Tx }
import /share/letters
import ../state { Hand, State }
import ../talk { Trade }
import ./holding { ants_in }

pub fn keep_rules(before: State, after: State, edit tx: Tx) {
  only_grows = after.hands.all_changes(before.hands, (_, old_hand, new_hand) => {
    (was, now) = (trades_in(old_hand), trades_in(new_hand))
    if old_hand is none { return now.is_empty() }
    now.size == was.size + 1 and now[..was.size] == was
  })

  kept_trades = tx.keeps_rule("each swap adds its letters, and changes no earlier ones", only_grows)
  proved require kept_trades

  is_true = all_new_trades(before, after, (_, trade, was, now) => {
    names_the_change(trade, ants_in(was), ants_in(now))
  })

  kept_letters = tx.keeps_rule("a swap names the ants that left and joined the hand", is_true)
  proved require kept_letters

  has_line = all_new_trades(before, after, ((id, player_id), trade, _, _) => {
    entry = after.talk.get((id, trade.line)) else return false
    not before.talk.has((id, trade.line))
      and entry.player_id == player_id
      and entry.event == :swapped(trade.given_up.size)
  })

  kept_lines = tx.keeps_rule("a swap's letters belong to the line that it adds", has_line)
  proved require kept_lines
}

// Tests the newest trade of each hand that has changed since the deal.
fn all_new_trades(
  before: State,
  after: State,
  rule: fn((Text, Text), Trade, Private<Hand>?, Private<Hand>?) -> Bool,
) -> Bool {
  after.hands.all_changes(before.hands, (key, was, now) => {
    was is none or (trades_in(now).last() is some(trade) and rule(key, trade, was, now))
  })
}

// Only rules and proofs can call this, by the claim in main.stet.
pub fn trades_in(row: Private<Hand>?) -> List<Trade> {
  stored = row else return []
  stored.read(private_rows.read_as(stored.owner))?.trades else []
}

pub fn names_the_change(trade: Trade, before: [u8], after: [u8]) -> Bool {
  are_same_ants(trade.given_up, letters.without(before, after))
    and are_same_ants(trade.drawn, letters.without(after, before))
}

fn are_same_ants(ants: [u8], others: [u8]) -> Bool {
  letters.can_pay(ants, others) and letters.can_pay(others, ants)
}
