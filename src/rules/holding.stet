// How a hand may change, and how it's tied to the words that its owner has played.
import server/private_rows
import server/saved_state { Tx }
import /share/letters
import ../game { Game }
import ../state { State }
import ./terms { all_edits, is_seated, may_move }

pub fn keep_rules(before: State, after: State, edit tx: Tx) {
  actor = tx.user_id
  own_hand = after.hands.all_changes(before.hands, ((id, player_id), old_hand, new_hand) => {
    may_write = if old_hand is none { is_dealer(before, id, actor) } else { player_id == actor }
    may_write and new_hand?.owner == player_id
  })

  kept_hands = tx.keeps_rule("once a hand is dealt, only its owner changes it", own_hand)
  proved require kept_hands

  is_drawn = after.hands.all_changes(before.hands, ((id, player_id), old_hand, _) => {
    (some(was), some(now)) = (before.games.get(id), after.games.get(id)) else return false
    if old_hand is not none { return spends_a_swap(was, now, actor) }
    now.stage is :building and is_seated(now, player_id)
  })

  kept_draws = tx.keeps_rule("new ants only come by the deal, or by spending a swap", is_drawn)
  proved require kept_draws

  counted = all_edits(before, after, (was, now) => counts_swaps(was, now, actor))
  kept_swaps = tx.keeps_rule("a swap is only spent in turn, and none is ever gained", counted)
  proved require kept_swaps

  // This is the only rule that looks inside the hands.
  adds_up = all_touched_games(before, after, (id, game) => {
    game.seats.all(seat => {
      played = game.played_by(seat.player_id)
      stored = after.hands.get((id, seat.player_id)) else return played.is_empty()
      hand = stored.read(private_rows.read_as(seat.player_id)) else return false
      hand.dealt.size == game.setup.hand_size and letters.can_pay(hand.dealt, played)
    })
  })

  tx.guard_rule("every ant that's played comes from its player's own hand", adds_up)
}

fn counts_swaps(before: Game, after: Game, actor: Str) -> Bool {
  before.stage is :gathering or after.seats == before.seats or spends_a_swap(before, after, actor)
}

fn spends_a_swap(before: Game, after: Game, actor: Str) -> Bool {
  may_move(before, actor)
    and after.proposal is none
    and after.seats.size == before.seats.size
    and every i, seat in before.seats {
      after.seats[i].swaps_left + Int(i == before.turn) == seat.swaps_left
    }
}

// Tests each game that has changed, or in which a hand has.
fn all_touched_games(before: State, after: State, rule: fn(Text, Game) -> Bool) -> Bool {
  after.games.all_changes(before.games, (id, _, saved) => saved is some(game) and rule(id, game))
    and after.hands.all_changes(before.hands, ((id, _), _, _) => {
      after.games.get(id) is some(game) and rule(id, game)
    })
}

fn is_dealer(db: State, id: Str, actor: Str) -> Bool {
  db.games.get(id) is some(game) and game.stage is :gathering and game.host_id == actor
}
