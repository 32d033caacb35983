// How a word is proposed, voted on and added to the bridge or taken down. `actor` is whoever made
// the change.
import server/saved_state { Tx }
import ../game { Game, Proposal }
import ../state { State }
import ./terms { all_edits, is_approved, is_rejected, may_move, reaches_far_bank }

pub fn keep_rules(before: State, after: State, edit tx: Tx) {
  actor = tx.user_id
  in_turn = all_edits(before, after, (was, now) => proposes_in_turn(was, now, actor))
  kept_turns = tx.keeps_rule("a proposal is made in turn, in its proposer's name", in_turn)
  proved require kept_turns

  overlaps = all_edits(before, after, proposes_the_longest_overlap)
  kept_overlaps = tx.keeps_rule("a word overlaps the one before as far as it can", overlaps)
  proved require kept_overlaps

  playable = all_edits(before, after, proposes_a_playable_word)
  kept_words = tx.keeps_rule("only a playable word is proposed", playable)
  proved require kept_words

  own_vote = all_edits(before, after, (was, now) => casts_only_own_vote(was, now, actor))
  kept_votes = tx.keeps_rule("nobody votes for another player, or on their own proposal", own_vote)
  proved require kept_votes

  approved = all_edits(before, after, builds_by_approval)
  kept_bridge =
    tx.keeps_rule("the bridge only changes at its end, as the group has approved", approved)
  proved require kept_bridge

  dropped = all_edits(before, after, (was, now) => drops_fairly(was, now, actor))
  kept_proposals = tx.keeps_rule("only its proposer or the group drops a proposal", dropped)
  proved require kept_proposals

  closes = all_edits(before, after, closes_a_sure_vote)
  kept_closing = tx.keeps_rule("a vote closes as soon as its outcome is sure", closes)
  proved require kept_closing

  ends = all_edits(before, after, ends_when_spanned)
  kept_end = tx.keeps_rule("a game ends for good when its gap is spanned", ends)
  proved require kept_end
}

fn proposes_in_turn(before: Game, after: Game, actor: Str) -> Bool {
  proposal = newly_proposed(before, after) else return true
  may_move(before, actor) and proposal.proposer_id == actor
}

fn proposes_the_longest_overlap(before: Game, after: Game) -> Bool {
  some(:lay(word)) = newly_proposed(before, after)?.motion else return true
  terms.has_longest_overlap(after, word)
}

fn proposes_a_playable_word(before: Game, after: Game) -> Bool {
  some(:lay(word)) = newly_proposed(before, after)?.motion else return true
  terms.is_playable(after, word)
}

fn newly_proposed(before: Game, after: Game) -> Proposal? {
  proposal = try after.proposal
  if before.proposal == proposal { none } else { proposal }
}

fn casts_only_own_vote(before: Game, after: Game, actor: Str) -> Bool {
  if newly_proposed(before, after) is not none { return after.votes.is_empty() }
  may_vote =
    before.proposal is some(open) and open.proposer_id != actor and not before.away.has(actor)
  after.seats.all(seat => {
    voter = seat.player_id
    after.votes.get(voter) == before.votes.get(voter) or (voter == actor and may_vote)
  })
}

fn builds_by_approval(before: Game, after: Game) -> Bool {
  if after.bridge == before.bridge { return true }
  open = before.proposal else return false
  after.proposal is none and is_approved(after, open) and match open.motion {
    :lay(word) => after.bridge == before.bridge + [word]
    :take_down => before.bridge.last() is some(word) and after.bridge + [word] == before.bridge
  }
}

fn drops_fairly(before: Game, after: Game, actor: Str) -> Bool {
  open = before.proposal else return true
  if after.proposal == open or after.bridge != before.bridge { return true }
  is_rejected(after, open) or actor == open.proposer_id or after.stage is :called_off
}

fn closes_a_sure_vote(before: Game, after: Game) -> Bool {
  open = after.proposal else return true
  is_same_count = before.seats.all(seat => {
    id = seat.player_id
    after.votes.get(id) == before.votes.get(id) and after.away.has(id) == before.away.has(id)
  })

  is_same_count or not (is_approved(after, open) or is_rejected(after, open))
}

fn ends_when_spanned(before: Game, after: Game) -> Bool {
  if before.stage is :spanned | :called_off { return after == before }
  (after.stage is :spanned) == (after.bridge.size > before.bridge.size and reaches_far_bank(after))
}
