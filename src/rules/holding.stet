// How a hand may change, and how it's tied to the words that its owner has played.
import server/private_rows
import server/saved_state { Tx }
import /share/letters
import ../game { Game }
import ../state { State }

pub fn keep_rules(before: State, after: State, edit tx: Tx) {
  actor = tx.user_id
  own_hand = after.hands.all_changes(before.hands, ((id, player_id), old_hand, new_hand) => {
    may_write = if old_hand is none { is_dealer(before, id, actor) } else { player_id == actor }
    may_write and new_hand?.owner == player_id
  })

  kept_hands = tx.keeps_rule("once a hand is dealt, only its owner changes it", own_hand)
  proved require kept_hands

  // This is the only rule that looks inside the hands.
  adds_up = all_touched_games(before, after, (id, game) => {
    game.seats.all(seat => {
      played = game.played_by(seat.player_id)
      stored = after.hands.get((id, seat.player_id)) else return played.is_empty()
      hand = stored.read(private_rows.read_as(seat.player_id)) else return false
      hand.dealt.size == game.setup.hand_size and letters.can_pay(hand.dealt, played)
    })
  })

  tx.guard_rule("every ant that's played comes from its player's own hand", adds_up)
}

// Tests each game that has changed, or in which a hand has.
fn all_touched_games(before: State, after: State, rule: fn(Text, Game) -> Bool) -> Bool {
  after.games.all_changes(before.games, (id, _, saved) => saved is some(game) and rule(id, game))
    and after.hands.all_changes(before.hands, ((id, _), _, _) => {
      after.games.get(id) is some(game) and rule(id, game)
    })
}

fn is_dealer(db: State, id: Str, actor: Str) -> Bool {
  db.games.get(id) is some(game) and game.stage is :gathering and game.host_id == actor
}
