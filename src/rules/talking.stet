// Who may add to a game's talk, and how its lines are kept. `actor` is whoever made the change.
import server/saved_state { Tx }
import ../state { State }
import ../talk
import ./terms { is_player }

pub fn keep_rules(before: State, after: State, edit tx: Tx) {
  actor = tx.user_id
  own_words = after.talk.all_changes(before.talk, ((id, _), _, new_entry) => {
    is_forged = new_entry is some(entry) and entry.event is :said(_) and entry.player_id != actor
    is_player(before, id, actor) and not is_forged
  })

  kept_speakers = tx.keeps_rule("only players talk, each in their own name", own_words)
  proved require kept_speakers

  is_fixed = after.talk.all_changes(before.talk, (_, was, now) => {
    was is none or now is none or was == now
  })

  kept_lines = tx.keeps_rule("a line of the talk is never rewritten", is_fixed)
  proved require kept_lines

  // By these last two, a swap's number never comes round for another line.
  is_last = after.talk.all_changes(before.talk, ((id, number), was, now) => {
    was is not none or now is none or number >= talk.next_number(before, id)
  })

  kept_order = tx.keeps_rule("a new line comes after all the others", is_last)
  proved require kept_order

  is_outlived = after.talk.all_changes(before.talk, ((id, number), was, now) => {
    was is none or now is not none or after.talk.has((id, number + 200))
  })

  kept_newest = tx.keeps_rule("a line is only dropped for the 200th after it", is_outlived)
  proved require kept_newest
}
