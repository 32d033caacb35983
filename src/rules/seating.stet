// Who is in a game, and what only its host may do. `actor` is whoever made the change.
import server/saved_state { Tx }
import ../game { Game }
import ../state { State }
import ./terms { all_edits, is_seated }

pub fn keep_rules(before: State, after: State, edit tx: Tx) {
  actor = tx.user_id
  starts_empty = after.games.all_changes(before.games, (_, old_game, new_game) => {
    new_game is some(game) and (old_game is not none or is_fresh(game, actor))
  })

  kept_start = tx.keeps_rule("a game begins with only its host, and is never deleted", starts_empty)
  proved require kept_start

  by_player = all_edits(before, after, (was, now) => is_by_a_player(was, now, actor))
  kept_players = tx.keeps_rule("only its players change a game", by_player)
  proved require kept_players

  own_seat = all_edits(before, after, (was, now) => seats_nobody_else(was, now, actor))
  kept_seats = tx.keeps_rule("nobody is seated by someone else", own_seat)
  proved require kept_seats

  stay = all_edits(before, after, (was, now) => leaves_removals_to_host(was, now, actor))
  kept_guests = tx.keeps_rule("only the host removes another player", stay)
  proved require kept_guests

  by_host = all_edits(before, after, (was, now) => leaves_setup_to_host(was, now, actor))
  kept_setup = tx.keeps_rule("only the host sets a game up, and the deal fixes that", by_host)
  proved require kept_setup
}

fn is_fresh(game: Game, actor: Str) -> Bool {
  game.stage is :gathering
    and game.bridge.is_empty()
    and game.proposal is none
    and game.host_id == actor
    and game.seats.all(seat => seat.player_id == actor)
}

// All that an outsider can do is take a seat.
fn is_by_a_player(before: Game, after: Game, actor: Str) -> Bool {
  is_seated(before, actor) or (is_seated(after, actor) and before.stage is :gathering)
}

fn seats_nobody_else(before: Game, after: Game, actor: Str) -> Bool {
  after.seats.all(seat => seat.player_id == actor or is_seated(before, seat.player_id))
}

fn leaves_removals_to_host(before: Game, after: Game, actor: Str) -> Bool {
  actor == before.host_id
    or before.seats.all(seat => seat.player_id == actor or is_seated(after, seat.player_id))
}

fn leaves_setup_to_host(before: Game, after: Game, actor: Str) -> Bool {
  if after.host_id != before.host_id { return false }
  if before.stage is :gathering {
    actor == before.host_id or (after.setup == before.setup and after.stage is :gathering)
  } else {
    after.stage is not :gathering
      and after.setup == before.setup
      and has_same_players(before, after)
  }
}

fn has_same_players(before: Game, after: Game) -> Bool {
  after.seats.map(seat => seat.player_id) == before.seats.map(seat => seat.player_id)
}
