// The group's vote on a word.
import icons { Icon }
import ../../src/board { Ballot, Board }
import ../../src/game { Vote }
import ../../src/moves
import ./forecast { Effect }
import ./tiles { Tiles }

pub view BallotCard(board: Board, ballot: Ballot) {
  live is_mine = ballot.proposer == board.me
  live me = ballot.voters.first_where(voter => voter.player == board.me)

  :lay(word) = ballot.question else return

  <div class="card stack" class.my-turn={@me is some(voter) and voter.vote is none}>
    <h2 role="status">
      if @is_mine {
        "Your friends are voting"
      } else {
        "{board.players[ballot.proposer].name} proposes {word.text}"
      }
    </h2>
    <div class="row">
      <Tiles word={word} is_large={true}/>
      if not board.players[board.me].is_away {
        <div class="row end">
          if @me is some(voter) {
            <VoteButtons board={board} cast={voter.vote}/>
          } else {
            <button on.click={await Server.moves.withdraw(board.id, board.step)}>
              "Take it back"
            </button>
          }
        </div>
      }
    </div>
    if @is_mine and ballot.taking_back_ends_turn {
      <p class="alert warning">"If you take this word back too, your turn ends."</p>
    }
    <Effect board={board} word={word}/>
    <Tally board={board} ballot={ballot}/>
  </div>
}

view VoteButtons(board: Board, cast: Vote?) {
  <button
    disabled={cast == :reject}
    on.click={await Server.moves.vote(board.id, board.step, :reject)}
  >
    <Icon name={icons.thumbs_down}/>"Reject"
  </button>
  <button
    class="primary"
    disabled={cast == :approve}
    on.click={await Server.moves.vote(board.id, board.step, :approve)}
  >
    <Icon name={icons.thumbs_up}/>"Approve"
  </button>
}

view Tally(board: Board, ballot: Ballot) {
  needed = ballot.voters.size / 2 + 1

  <div class="row tally">
    <span class="muted">"It needs {needed.with_noun("approval", "approvals")}."</span>
    for voter in ballot.voters {
      name = board.players[voter.player].name
      match voter.vote {
        some(:approve) => <span class="status success">"{name} approves"</span>
        some(:reject) => <span class="status danger">"{name} rejects"</span>
        none => <span class="status">"{name} is deciding"</span>
      }
    }
  </div>
}
