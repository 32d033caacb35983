// Whom the table waits for, and for how long. `actor` is whoever made the change.
import server/saved_state { Tx }
import ../game { Game }
import ../state { State }
import ./terms {
  all_edits, are_others_away, is_awaited, is_mover_away, is_next_at_table, is_next_turn, is_overdue,
  is_rejected, takes_back, takes_down,
}

pub fn keep_rules(before: State, after: State, edit tx: Tx) {
  actor = tx.user_id
  fairly = all_edits(before, after, (was, now) => excuses_fairly(was, now, actor, tx.now))
  kept_presence = tx.keeps_rule("only someone who holds up the table is sent away", fairly)
  proved require kept_presence

  in_order = all_edits(before, after, (was, now) => passes_turn_fairly(was, now, actor))
  kept_order = tx.keeps_rule("a turn that's over goes to the next player at the table", in_order)
  proved require kept_order

  stepped = all_edits(before, after, (was, now) => counts_moves(was, now, actor))
  kept_step = tx.keeps_rule("the step goes up with each move", stepped)
  proved require kept_step

  unshielded = all_edits(before, after, (was, now) => shields_nobody(was, now, tx.now))
  kept_overdue = tx.keeps_rule("a slow player stays overdue until the game gets on", unshielded)
  proved require kept_overdue

  timed = all_edits(before, after, (was, now) => times_the_wait(was, now, tx.now))
  kept_clock = tx.keeps_rule("the wait starts again just when the game gets on", timed)
  proved require kept_clock

  welcomed = all_edits(before, after, (was, now) => times_each_return(was, now, tx.now))
  kept_returns = tx.keeps_rule("whoever comes back gets two minutes of their own", welcomed)
  proved require kept_returns

  counted = all_edits(before, after, (was, now) => counts_take_backs(was, now, actor))
  kept_count = tx.keeps_rule("a take-back is remembered for just the rest of its turn", counted)
  proved require kept_count
}

// Without this, an author could win a vote by marking the doubters away.
fn excuses_fairly(before: Game, after: Game, actor: Str, time: Moment) -> Bool {
  after.seats.all(seat => {
    id = seat.player_id
    after.away.has(id) == before.away.has(id) or id == actor or is_overdue(before, id, time)
  })
}

fn passes_turn_fairly(before: Game, after: Game, actor: Str) -> Bool {
  if after.turn != before.turn {
    return may_end_turn(before, after, actor) and is_next_at_table(after, before.turn, after.turn)
  }

  are_others_away(after, after.turn) or not must_end_turn(before, after, actor)
}

// A turn ends when the group lays its word or rejects its proposal, or its player gives it up, is
// away or takes back a second proposal.
fn may_end_turn(before: Game, after: Game, actor: Str) -> Bool {
  if before.stage is not :building or after.proposal is not none { return false }
  if takes_back(before, after, actor) { return before.has_taken_back }
  if takes_down(before, after) { return is_mover_away(before, after) }
  if before.proposal is some(open) {
    return after.bridge != before.bridge or is_rejected(after, open)
  }

  is_awaited(before, actor) or is_mover_away(before, after)
}

fn must_end_turn(before: Game, after: Game, actor: Str) -> Bool {
  is_swap = before.stage is :building and after.seats != before.seats
  if before.proposal is none { return is_swap }
  if takes_back(before, after, actor) { return before.has_taken_back }
  if takes_down(before, after) { return is_mover_away(before, after) }
  after.stage is :building and after.proposal is none
}

fn counts_take_backs(before: Game, after: Game, actor: Str) -> Bool {
  if takes_back(before, after, actor) { return after.has_taken_back != before.has_taken_back }
  after.has_taken_back == (before.has_taken_back and not is_next_turn(before, after, actor))
}

// A move names the step that its player saw, so this is what gets a late one refused.
fn counts_moves(before: Game, after: Game, actor: Str) -> Bool {
  if after.stage is :called_off { return true }
  if after.turn != before.turn or after.proposal != before.proposal {
    return after.step > before.step
  }

  after.step == before.step or (after.step > before.step and may_end_turn(before, after, actor))
}

// Without this, one player could keep the table waiting for another for ever.
fn shields_nobody(before: Game, after: Game, time: Moment) -> Bool {
  gets_on(before, after) or after.seats.all(seat => {
    id = seat.player_id
    not is_overdue(before, id, time) or not is_awaited(after, id) or is_overdue(after, id, time)
  })
}

// A game gets on by the deal, a move, or someone's first vote on a proposal.
fn gets_on(before: Game, after: Game) -> Bool {
  (before.stage is :gathering and after.stage is :building)
    or after.step != before.step
    or after.seats.any(
      seat => after.votes.has(seat.player_id) and not before.votes.has(seat.player_id)
    )
}

fn times_the_wait(before: Game, after: Game, time: Moment) -> Bool {
  after.last_move_at == if gets_on(before, after) { time } else { before.last_move_at }
}

fn times_each_return(before: Game, after: Game, time: Moment) -> Bool {
  after.seats.all(seat => {
    id = seat.player_id
    is_back = before.away.has(id) and not after.away.has(id)
    after.came_back_at.get(id) == if is_back { some(time) } else { before.came_back_at.get(id) }
  })
}
