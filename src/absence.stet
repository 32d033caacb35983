// Keeping a game going when a player isn't there.
import calls
import server/backend { Tx, User }
import ./game { Game }
import ./playing
import ./state { State }
import ./talk
import ./turns

export mutation set_away(user: User, edit db: State, edit tx: Tx, id: Text, is_away: Bool) {
  game = playing.game_in_play(db, user, id)
  change_presence(edit db, id, game, user.id, is_away, tx.now)
}

// Marks someone else away.
export mutation go_on_without(user: User, edit db: State, edit tx: Tx, id: Text, player_id: Text) {
  game = playing.game_in_play(db, user, id)
  if not game.is_held_up_by(player_id, tx.now) {
    fail calls.invalid(
      "You can only go on without someone who has kept you waiting for two minutes."
    )
  }

  change_presence(edit db, id, game, player_id, true, tx.now)
}

fn change_presence(
  edit db: State,
  id: Str,
  take game: Game,
  player_id: Str,
  is_away: Bool,
  now: Moment,
) {
  if game.away.has(player_id) == is_away { return }
  mark(edit game.away, player_id, is_away)
  if not is_away { game.came_back_at[player_id] = now }
  if not is_away and player_id == game.host_id { game.asking_to_end.clear() }
  talk.record(edit db, id, player_id, if is_away { :went_away } else { :came_back })

  playing.settle_vote(edit db, id, edit game)
  turns.skip_absent(edit game)
  playing.save_and_time_wait(edit db, id, game, now)
}

fn mark(edit away: Set<Text>, player_id: Str, is_away: Bool) {
  if is_away { _ = away.add(player_id) } else { _ = away.swap_remove(player_id) }
}
