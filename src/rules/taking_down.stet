// What taking a word down may do. bridging.stet has the vote that it takes.
import server/saved_state { Tx }
import ../game { Game }
import ../state { State }
import ./soundness
import ./terms { all_edits, ants_in_bridge, ants_in_hands, is_next_turn, takes_down }

pub fn keep_rules(before: State, after: State, edit tx: Tx) {
  actor = tx.user_id
  sunk = all_edits(before, after, keeps_the_fallen)
  kept_water = tx.keeps_rule("the water gains just the words taken down, and loses none", sunk)
  proved require kept_water

  spare = all_edits(before, after, leaves_ants_to_cross)
  kept_ants = tx.keeps_rule("a take-down leaves more ants in hand than the gap takes", spare)
  proved require kept_ants

  once = all_edits(before, after, (was, now) => takes_down_once_a_turn(was, now, actor))
  kept_limit = tx.keeps_rule("only one word comes down in a turn", once)
  proved require kept_limit
}

fn keeps_the_fallen(before: Game, after: Game) -> Bool {
  if not takes_down(before, after) { return after.fallen == before.fallen }
  before.bridge.last() is some(word) and after.fallen == before.fallen + [word]
}

fn leaves_ants_to_cross(before: Game, after: Game) -> Bool {
  if not takes_down(before, after) or is_unsound(before) { return true }
  ants_in_hands(after) > after.setup.gap - ants_in_bridge(after)
}

fn takes_down_once_a_turn(before: Game, after: Game, actor: Str) -> Bool {
  is_down = takes_down(before, after)
  if is_down and before.has_taken_down and not is_unsound(before) { return false }
  after.has_taken_down
    == ((before.has_taken_down or is_down) and not is_next_turn(before, after, actor))
}

// No saved game is, but a proof starts from any rows at all.
fn is_unsound(game: Game) -> Bool { not soundness.could_take_down(game) }
