// Who is in a game, and what only its host may do. `actor` is whoever made the change.
import time
import server/saved_state { Tx }
import ../game { Game, Seat }
import ../state { State }
import ./soundness
import ./terms { all_edits, is_seated }

pub fn keep_rules(before: State, after: State, edit tx: Tx) {
  actor = tx.user_id
  starts_empty = after.games.all_changes(before.games, (_, old_game, new_game) => {
    new_game is some(game) and (old_game is not none or is_fresh(game, actor))
  })

  kept_start = tx.keeps_rule("a game begins with only its host, and is never deleted", starts_empty)
  proved require kept_start

  today = time.date(tx.now)
  is_rationed = after.games.all_changes(before.games, (_, old_game, new_game) => {
    (none, some(game)) = (old_game, new_game) else return true
    game.hosted_on == today and after.games.count_by(it => it.hosted, (actor, today)) <= 100
  })

  kept_ration = tx.keeps_rule("nobody hosts more than a hundred games in a day", is_rationed)
  proved require kept_ration

  by_player = all_edits(before, after, (was, now) => is_by_a_player(was, now, actor))
  kept_players = tx.keeps_rule("only its players change a game", by_player)
  proved require kept_players

  own_seat = all_edits(before, after, (was, now) => seats_nobody_else(was, now, actor))
  kept_seats = tx.keeps_rule("nobody is seated by someone else", own_seat)
  proved require kept_seats

  stay = all_edits(before, after, (was, now) => leaves_removals_to_host(was, now, actor))
  kept_guests = tx.keeps_rule("only the host removes another player", stay)
  proved require kept_guests

  in_order = all_edits(before, after, (was, now) => keeps_places(was, now, actor))
  kept_places = tx.keeps_rule("the host stays, and the rest keep their order", in_order)
  proved require kept_places

  same_code = all_edits(before, after, (was, now) => keeps_name_and_code(was, now, actor))
  kept_code = tx.keeps_rule("a game keeps its name, and only a removal changes its code", same_code)
  proved require kept_code

  by_host = all_edits(before, after, (was, now) => leaves_setup_to_host(was, now, actor))
  kept_setup = tx.keeps_rule("only the host sets a game up, and the deal fixes that", by_host)
  proved require kept_setup

  playable = all_edits(before, after, deals_enough_ants)
  kept_deal = tx.keeps_rule("a deal takes two players, and more ants than the gap", playable)
  proved require kept_deal

  remembered = all_edits(before, after, (was, now) => remembers_removals(was, now, actor))
  kept_removals = tx.keeps_rule("a game remembers just whom its host has removed", remembered)
  proved require kept_removals

  reachable = all_edits(before, after, keeps_first_code)
  kept_way_in = tx.keeps_rule("a new code doesn't close the way in from an earlier game", reachable)
  proved require kept_way_in

  // Codes are random, so no proof can show that the new one is different.
  recoded = all_edits(before, after, (was, now) => recodes_on_removal(was, now, actor))
  tx.guard_rule("a removal changes the code", recoded)
}

fn is_fresh(game: Game, actor: Str) -> Bool {
  game.stage is :gathering
    and game.bridge.is_empty()
    and game.fallen.is_empty()
    and game.proposal is none
    and game.votes.is_empty()
    and game.away.is_empty()
    and game.asking_to_end.is_empty()
    and game.removed.is_empty()
    and game.first_code is none
    and game.turn == 0
    and not game.has_taken_back
    and not game.has_taken_down
    and game.host_id == actor
    and game.seats == [Seat { player_id: actor, swaps_left: 2 }]
}

// All that an outsider can do is take the next of six seats.
fn is_by_a_player(before: Game, after: Game, actor: Str) -> Bool {
  if is_seated(before, actor) { return true }
  seats = before.seats + [Seat { player_id: actor, swaps_left: 2 }]
  before.stage is :gathering and seats.size <= 6 and after == Game { ..before, seats }
}

fn seats_nobody_else(before: Game, after: Game, actor: Str) -> Bool {
  after.seats.all(seat => seat.player_id == actor or is_seated(before, seat.player_id))
}

fn leaves_removals_to_host(before: Game, after: Game, actor: Str) -> Bool {
  actor == before.host_id
    or before.seats.all(seat => seat.player_id == actor or is_seated(after, seat.player_id))
}

// The order of the seats is the order of play.
fn keeps_places(before: Game, after: Game, actor: Str) -> Bool {
  if before.stage is not :gathering or not is_seated(before, actor) { return true }
  after.seats == before.seats or any gone in 0..before.seats.size {
    before.seats[gone].player_id != before.host_id
      and after.seats == before.seats[..gone] + before.seats[gone + 1..]
  }
}

fn keeps_name_and_code(before: Game, after: Game, actor: Str) -> Bool {
  is_removal = actor == before.host_id and after.seats.size < before.seats.size
  after.name == before.name and (after.code == before.code or is_removal)
}

fn leaves_setup_to_host(before: Game, after: Game, actor: Str) -> Bool {
  if after.host_id != before.host_id or after.hosted_on != before.hosted_on { return false }
  if before.stage is :gathering {
    actor == before.host_id or (after.setup == before.setup and after.stage is :gathering)
  } else {
    after.stage is not :gathering
      and after.setup == before.setup
      and has_same_players(before, after)
  }
}

fn has_same_players(before: Game, after: Game) -> Bool {
  after.seats.map(seat => seat.player_id) == before.seats.map(seat => seat.player_id)
}

fn deals_enough_ants(before: Game, after: Game) -> Bool {
  if before.stage is not :gathering or after.stage is not :building { return true }
  after.seats.size >= 2 and after.seats.size * after.setup.hand_size > after.setup.gap
}

fn remembers_removals(before: Game, after: Game, actor: Str) -> Bool {
  // No saved game gives a player two seats, but a proof starts from any rows at all.
  adds_nobody_else = not soundness.seats_each_player_once(before)
    or after.removed.all(id => before.removed.has(id) or removes(before, after, actor, id))
  adds_nobody_else
    and before.removed.all(id => after.removed.has(id))
    and before.seats.all(seat => {
      after.removed.has(seat.player_id) or not removes(before, after, actor, seat.player_id)
    })
}

fn removes(before: Game, after: Game, actor: Str, id: Str) -> Bool {
  id != actor and is_seated(before, id) and not is_seated(after, id)
}

fn keeps_first_code(before: Game, after: Game) -> Bool {
  (after.first_code else after.code) == (before.first_code else before.code)
}

fn recodes_on_removal(before: Game, after: Game, actor: Str) -> Bool {
  after.code != before.code
    or not before.seats.any(seat => removes(before, after, actor, seat.player_id))
}
