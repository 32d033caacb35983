// What's true of every saved game, however it came about. The board and the result rely on this.
import ../game { Game }
import ../state { State }
import ./terms { are_others_away, has_turn, is_seated, may_take_down, reaches_far_bank }

// A proof starts from any rows at all, so this lets off a game that was already wrong. There never
// is one, since a new game has to pass, and to a build that's starting, every game is new.
pub fn stays_true(before: State, after: State, fact: fn(Game) -> Bool) -> Bool {
  after.games.all_changes(before.games, (_, old_game, new_game) => {
    now = new_game else return true
    (old_game is some(was) and not fact(was)) or fact(now)
  })
}

pub fn seats_each_player_once(game: Game) -> Bool {
  game.seats.first()?.player_id == game.host_id
    and game.bridge.all(word => is_seated(game, word.author_id))
    and game.fallen.all(word => is_seated(game, word.author_id))
    and (game.proposal.map(open => is_seated(game, open.proposer_id)) else true)
    and (game.stage is not :gathering or has_no_words(game))
    and every i, seat in game.seats {
      every j, other in game.seats { i == j or seat.player_id != other.player_id }
    }
}

pub fn can_go_on(game: Game) -> Bool {
  if game.proposal is some(open) {
    return game.stage is :building and has_turn(game, open.proposer_id)
  }

  match game.stage {
    :gathering => game.turn == 0 and game.away.is_empty()
    :building => {
      mover = game.seats.get(game.turn) else return false
      not game.away.has(mover.player_id) or are_others_away(game, game.turn)
    }
    :spanned | :called_off => true
  }
}

pub fn spans_with_a_joint(game: Game) -> Bool {
  claim if result and game.stage is :spanned { game.bridge.size >= 2 }

  if (game.stage is :spanned) != reaches_far_bank(game) { return false }
  if game.stage is :gathering { return has_no_words(game) }
  if game.bridge.first() is some(first) { return first.text.size < game.setup.gap }
  some(:lay(opening)) = game.proposal?.motion else return true
  opening.text.size < game.setup.gap
}

pub fn could_take_down(game: Game) -> Bool {
  game.proposal?.motion != :take_down or (game.stage is :building and may_take_down(game))
}

fn has_no_words(game: Game) -> Bool {
  game.bridge.is_empty() and game.fallen.is_empty() and game.proposal is none
}
