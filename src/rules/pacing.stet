// Whom the table waits for, and for how long. `actor` is whoever made the change.
import server/saved_state { Tx }
import ../game { Game }
import ../state { State }
import ./terms { all_edits, is_overdue }

pub fn keep_rules(before: State, after: State, edit tx: Tx) {
  actor = tx.user_id
  fairly = all_edits(before, after, (was, now) => excuses_fairly(was, now, actor, tx.now))
  kept_presence = tx.keeps_rule("only someone who holds up the table is sent away", fairly)
  proved require kept_presence
}

// Without this, an author could win a vote by marking the doubters away.
fn excuses_fairly(before: Game, after: Game, actor: Str, time: Moment) -> Bool {
  after.seats.all(seat => {
    id = seat.player_id
    is_newly_away = after.away.has(id) and not before.away.has(id)
    not is_newly_away or id == actor or is_overdue(before, id, time)
  })
}
