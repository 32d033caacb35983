// How the group decides on a proposal.
import calls
import ../share/letters
import ./game { Game, Proposal, Vote, Word }
import ./rules/terms
import ./turns

pub type Verdict = undecided | approved | rejected

// A proposal needs more than half of the voters. With no voters at all, it waits.
pub fn verdict(approvals: Size, rejections: Size, silent: Size) -> Verdict {
  claim (result is :approved) == (2 * approvals > approvals + rejections + silent)

  // It isn't thrown out while those who have yet to vote could save it.
  claim if result is :rejected { approvals + silent <= rejections }

  // Once everyone has voted, the game goes on.
  claim if silent == 0 and approvals + rejections > 0 { result is not :undecided }

  if approvals > rejections + silent { return :approved }
  if rejections > 0 and rejections >= approvals + silent { return :rejected }
  :undecided
}

pub fn cast(edit game: Game, voter_id: Str, vote: Vote) {
  turns.check_is_present(game, voter_id)
  proposal = turns.open_proposal(game)
  if proposal.proposer_id == voter_id {
    fail calls.forbidden("You can't vote on your own {proposal.motion.noun()}.")
  }

  game.votes[voter_id] = vote
}

// Closes the vote on the proposal, if its outcome is sure.
pub fn settle(edit game: Game) -> Verdict {
  claim if (old game).proposal is some(open) {
    (result is :approved) == terms.is_approved(old game, open)
      and (result is :rejected) == terms.is_rejected(old game, open)
  }

  // A rejection leaves the bridge alone, and all of a rejected word's ants stop counting as played.
  claim if result is :rejected { game.proposal is none and game.bridge == old game.bridge }
  claim if result is :rejected and (old game).proposal?.motion is some(:lay(dropped)) {
    game.ants_held_by(dropped.author_id)
      == (old game).ants_held_by(dropped.author_id) + dropped.text.size - dropped.overlap
  }

  // Its author gets back the very letters that it cost. Nothing else changes a hand.
  claim if result is :rejected and (old game).proposal?.motion is some(:lay(dropped)) {
    terms.differ_by_cost(old game, game, dropped)
  } else {
    every id: Text {
      every letter: u8 {
        terms.spent(game, id, letter) == terms.spent(old game, id, letter)
      }
    }
  }

  // So a hand that paid for its owner's words still does.
  claim every id: Text {
    every dealt: List<u8> {
      if letters.can_pay(dealt, (old game).played_by(id)) {
        letters.can_pay(dealt, game.played_by(id))
      }
    }
  }

  // A word that's taken down widens the gap by just its own ants, and leaves as many in hand.
  claim if result is :approved and (old game).proposal?.motion == :take_down {
    (old game).bridge.last() is some(word)
      and terms.ants_in_bridge(game)
        == terms.ants_in_bridge(old game) - terms.new_letters(word).size
      and terms.ants_in_hands(game) == terms.ants_in_hands(old game)
  }

  proposal = game.proposal else return :undecided
  decided = count_votes(game, proposal)
  if decided is :undecided { return decided }

  game.proposal = none
  match (decided, proposal.motion) {
    (:approved, :lay(word)) => lay(edit game, word)
    (:approved, :take_down) => take_down(edit game)
    else => turns.next_turn(edit game)
  }

  decided
}

fn lay(edit game: Game, take word: Word) {
  game.bridge.push(word)
  if game.is_across() { game.stage = :spanned }
  turns.next_turn(edit game)
}

// The proposer keeps the turn, unless they're away.
fn take_down(edit game: Game) {
  word = game.bridge.pop() else panic("a take-down is only proposed of a standing word")
  game.fallen.push(word)
  game.has_taken_down = true
  game.step += 1
  turns.skip_absent(edit game)
}

fn count_votes(game: Game, proposal: Proposal) -> Verdict {
  claim (result is :approved) == terms.is_approved(game, proposal)
  claim (result is :rejected) == terms.is_rejected(game, proposal)

  voters = game.voters(proposal)
  approvals = voters.count(seat => game.votes.get(seat.player_id) == :approve)
  rejections = voters.count(seat => game.votes.get(seat.player_id) == :reject)
  verdict(approvals, rejections, silent: voters.size - approvals - rejections)
}
