// Calling a game off, and going on to another.
import calls
import time
import server/backend { Tx, User }
import ./access
import ./game { Game }
import ./home
import ./invitations
import ./playing
import ./rules/terms
import ./state { State }
import ./talk
import ./turns

// The host ends the game at once. A guest only asks, and it ends if enough of them are asking.
export mutation call_off(user: User, edit db: State, edit tx: Tx, id: Text) {
  claim succeeds == ((old db).games.row(id) is some(was) and may_end_or_ask(was, user.id))

  // An ask is counted, and unless it makes a majority, nothing else about the game changes.
  claim if succeeds and (old db).games.row(id) is some(was) {
    db.games.row(id) is some(saved)
      and if user.id == was.host_id {
        saved.stage is :called_off
      } else {
        saved.asking_to_end.has(user.id)
          and if terms.most_guests_ask_to_end(saved) {
            saved.stage is :called_off
          } else {
            identical(saved, Game { ..was, asking_to_end: saved.asking_to_end })
          }
      }
  }

  var game = access.own_game(db, user, id)
  if game.is_over() { fail calls.invalid("This game is over.") }
  is_host = access.may_call_off(game, user)
  if not is_host {
    turns.check_is_present(game, user.id)
    if not access.may_ask_to_end(game, user) { fail calls.forbidden("Only the host can do that.") }
    game.asking_to_end.add(user.id)
  }

  if is_host or game.has_enough_asks() {
    game.stage = :called_off
    if game.proposal.take() is some(proposal) {
      talk.record_outcome(edit db, id, proposal, game.subject_of(proposal.motion).text, :called_off)
    }
  }

  playing.save_and_time_wait(edit db, id, game, tx.now)
}

spec fn may_end_or_ask(game: Game, id: Str) -> Bool {
  if id != game.host_id { return terms.may_ask_to_end(game, id) }
  terms.is_seated(game, id) and game.stage is :gathering | :building
}

export mutation take_back_ask(user: User, edit db: State, edit tx: Tx, id: Text) {
  claim succeeds
    == ((old db).games.row(id) is some(was)
      and terms.is_seated(was, user.id)
      and was.stage is :building)
  claim if succeeds and (old db).games.row(id) is some(was) {
    db.games.row(id) is some(saved)
      and not saved.asking_to_end.has(user.id)
      and identical(saved, Game { ..was, asking_to_end: saved.asking_to_end })
  }

  var game = playing.game_in_play(db, user, id)
  game.asking_to_end.swap_remove(user.id)
  playing.save_and_time_wait(edit db, id, game, tx.now)
}

// The first player to ask hosts the next game, and the rest take seats in it. Returns its id.
export mutation play_again(user: User, edit db: State, edit tx: Tx, id: Text) -> Text {
  // Every player of a finished game gets a seat in an unfinished one, if they may still host.
  spec has_finished = (old db).games.row(id) is some(last)
    and terms.is_seated(last, user.id)
    and last.stage is :spanned | :called_off
  spec hosted_today = (old db).games.count_by(it => it.hosted, (user.id, time.date((old tx).now)))
  claim if has_finished { succeeds or hosted_today >= 100 } else { fails }
  claim if succeeds {
    db.games.row(result) is some(saved)
      and terms.is_seated(saved, user.id)
      and saved.stage is :gathering | :building
  }

  // This is no way back into a game for someone who was removed from it.
  claim every other: Text {
    if (old db).games.row(other) is some(was) and terms.is_shut_out(was, user.id) {
      identical(db.games.row(other), (old db).games.row(other))
    }
  }

  game = access.own_game(db, user, id)
  if not game.is_over() { fail calls.invalid("This game isn't over yet.") }
  if rematch_for(db, user, id) is some((rematch_id, rematch)) {
    invitations.take_seat(edit db, user, rematch_id, rematch)
    return rematch_id
  }

  // Someone who was removed from the rematch doesn't lead the others away from it.
  was_removed = offered_rematch(db, id) is some((_, offered)) and offered.shuts_out(user.id)
  (next_id, code) = home.add_game(edit db, edit tx, user, game.name, game.setup)
  if not was_removed { db.rematches.put(id, code) }
  next_id
}

// The game that this one's players have gone on to, and its id, if the user can still play in it.
pub fn rematch_for(db: State, user: User, id: Str) -> (Text, Game)? {
  (next_id, next) = try offered_rematch(db, id)
  if next.shuts_out(user.id) or not invitations.is_open_to(next, user) { return none }
  (next_id, next)
}

fn offered_rematch(db: State, id: Str) -> (Text, Game)? {
  db.games.find(it => it.first_code, try db.rematches.get(id))
}
