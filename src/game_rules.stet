// How one change may alter a game. `State.rules` holds every mutation to these, and `actor` is
// whoever made the change.
import ./game { Game, Word }
import ./rules/terms { has_turn, is_overdue, is_seated, reaches_far_bank }

pub fn is_fresh(game: Game, actor: Str) -> Bool {
  game.stage is :gathering
    and game.bridge.is_empty()
    and game.proposal is none
    and game.host_id == actor
    and game.seats.all(seat => seat.player_id == actor)
}

// All that an outsider can do is take a seat.
pub fn is_by_a_player(before: Game, after: Game, actor: Str) -> Bool {
  is_seated(before, actor) or (is_seated(after, actor) and before.stage is :gathering)
}

pub fn seats_nobody_else(before: Game, after: Game, actor: Str) -> Bool {
  after.seats.all(seat => seat.player_id == actor or is_seated(before, seat.player_id))
}

pub fn leaves_removals_to_host(before: Game, after: Game, actor: Str) -> Bool {
  actor == before.host_id
    or before.seats.all(seat => seat.player_id == actor or is_seated(after, seat.player_id))
}

pub fn leaves_setup_to_host(before: Game, after: Game, actor: Str) -> Bool {
  if after.host_id != before.host_id { return false }
  if before.stage is :gathering {
    actor == before.host_id or (after.setup == before.setup and after.stage is :gathering)
  } else {
    after.stage is not :gathering
      and after.setup == before.setup
      and has_same_players(before, after)
  }
}

fn has_same_players(before: Game, after: Game) -> Bool {
  after.seats.map(seat => seat.player_id) == before.seats.map(seat => seat.player_id)
}

pub fn proposes_in_turn(before: Game, after: Game, actor: Str) -> Bool {
  word = newly_proposed(before, after) else return true
  before.stage is :building
    and before.proposal is none
    and has_turn(before, actor)
    and word.author_id == actor
}

pub fn proposes_a_true_overlap(before: Game, after: Game) -> Bool {
  word = newly_proposed(before, after) else return true
  previous = after.bridge.last() else return word.overlap == 0
  word.overlap > 0 and previous.text.bytes.ends_with(word.text.bytes[..word.overlap])
}

fn newly_proposed(before: Game, after: Game) -> Word? {
  word = try after.proposal
  if before.proposal == word { none } else { word }
}

pub fn casts_only_own_vote(before: Game, after: Game, actor: Str) -> Bool {
  if newly_proposed(before, after) is not none { return after.votes.is_empty() }
  after.seats.all(seat => {
    voter = seat.player_id
    after.votes.get(voter) == before.votes.get(voter)
      or (voter == actor and before.proposal is some(word) and word.author_id != voter)
  })
}

pub fn builds_by_approval(before: Game, after: Game) -> Bool {
  if after.bridge == before.bridge { return true }
  word = before.proposal else return false
  others = after.seats.filter(seat => {
    is_excused = after.away.has(seat.player_id) and not after.votes.has(seat.player_id)
    seat.player_id != word.author_id and not is_excused
  })

  approvals = others.count(seat => after.votes.get(seat.player_id) == :approve)
  after.bridge == before.bridge + [word] and 2 * approvals > others.size
}

// Without this, an author could win a vote by marking the doubters away.
pub fn excuses_fairly(before: Game, after: Game, actor: Str, time: Moment) -> Bool {
  after.seats.all(seat => {
    id = seat.player_id
    is_newly_away = after.away.has(id) and not before.away.has(id)
    not is_newly_away or id == actor or is_overdue(before, id, time)
  })
}

pub fn ends_when_spanned(before: Game, after: Game) -> Bool {
  if before.stage is :spanned | :called_off { return after == before }
  (after.stage is :spanned) == (after.bridge != before.bridge and reaches_far_bank(after))
}
