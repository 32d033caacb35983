// Who may end a game early. `actor` is whoever made the change.
import server/saved_state { Tx }
import ../game { Game }
import ../state { State }
import ./terms { all_edits, may_ask_to_end, most_guests_ask_to_end }

pub fn keep_rules(before: State, after: State, edit tx: Tx) {
  actor = tx.user_id
  agreed = all_edits(before, after, (was, now) => ends_by_host_or_most_guests(was, now, actor))
  kept_end = tx.keeps_rule("only the host calls a game off, or most guests if they're away", agreed)
  proved require kept_end

  own_ask = all_edits(before, after, (was, now) => makes_only_own_ask(was, now, actor))
  kept_asks = tx.keeps_rule("a guest asks for themselves, at a table whose host is away", own_ask)
  proved require kept_asks

  lasting = all_edits(before, after, (was, now) => drops_asks_fairly(was, now, actor))
  kept_lapse = tx.keeps_rule("an ask lasts until it's taken back or the host returns", lasting)
  proved require kept_lapse
}

fn ends_by_host_or_most_guests(before: Game, after: Game, actor: Str) -> Bool {
  if before.stage is :called_off or after.stage is not :called_off { return true }
  actor == before.host_id or (before.away.has(before.host_id) and most_guests_ask_to_end(after))
}

// Without this, one guest could make up a majority.
fn makes_only_own_ask(before: Game, after: Game, actor: Str) -> Bool {
  after.asking_to_end.all(id => {
    before.asking_to_end.has(id) or (id == actor and may_ask_to_end(before, actor))
  })
}

fn drops_asks_fairly(before: Game, after: Game, actor: Str) -> Bool {
  is_host_back = before.away.has(before.host_id) and not after.away.has(before.host_id)
  if is_host_back { return after.asking_to_end.is_empty() }
  before.asking_to_end.all(id => id == actor or after.asking_to_end.has(id))
}
