// The group's vote on a word, or on taking one down.
import icons { Icon }
import ../../src/board { Ballot, Board }
import ../../src/game { Vote }
import ../../src/moves
import ./forecast { Effect, TakeDownEffect }
import ./isolation { Isolated }
import ./tiles { Tiles }

pub view BallotCard(board: Board, ballot: Ballot) {
  live is_mine = ballot.proposer == board.me
  live me = ballot.voters.first_where(voter => voter.player == board.me)

  (word, is_take_down) = match ballot.question {
    :lay(proposed) => (proposed, false)
    :take_down(standing) => (standing, true)
  }

  <div
    class="card stack ballot"
    class.my-turn={@me is some(voter) and voter.vote is none}
    class.taking-down={is_take_down}
  >
    <h2 role="status"><Heading board={board} ballot={ballot}/></h2>
    <div class="row">
      <Tiles word={word} is_large={true}/>
      if not board.players[board.me].is_away {
        <div class="row end">
          if @me is some(voter) {
            <VoteButtons board={board} cast={voter.vote} is_take_down={is_take_down}/>
          } else {
            <button on.click={await Server.moves.withdraw(board.id, board.step)}>
              if is_take_down { "Take back the proposal" } else { "Take it back" }
            </button>
          }
        </div>
      }
    </div>
    if @is_mine and ballot.taking_back_ends_turn {
      <p class="alert warning">
        "If you take this {if is_take_down { "proposal" } else { "word" }} back too, your turn ends."
      </p>
    }
    if is_take_down {
      <TakeDownEffect board={board} word={word}/>
    } else {
      <Effect board={board} word={word}/>
    }
    <Tally board={board} ballot={ballot}/>
  </div>
}

view Heading(board: Board, ballot: Ballot) {
  (name, is_mine) = (board.players[ballot.proposer].name, ballot.proposer == board.me)

  match ballot.question {
    _ if is_mine and ballot.voters.is_empty() => "Waiting for a friend to come back and vote"
    :lay(_) if is_mine => "Your friends are voting"
    :lay(word) => { <Isolated text={name}/>" proposes {word.text}" }
    :take_down(word) if is_mine => "Your friends are voting on taking down {word.text}"
    :take_down(word) => { <Isolated text={name}/>" proposes taking down {word.text}" }
  }
}

// Beside a word, "Approve" would read as liking it, so a take-down's buttons say what they do.
view VoteButtons(board: Board, cast: Vote?, is_take_down: Bool) {
  <button
    disabled={cast == :reject}
    on.click={await Server.moves.vote(board.id, board.step, :reject)}
  >
    if is_take_down { "Keep it" } else { <Icon name={icons.thumbs_down}/>"Reject" }
  </button>
  <button
    class={if is_take_down { "danger" } else { "primary" }}
    disabled={cast == :approve}
    on.click={await Server.moves.vote(board.id, board.step, :approve)}
  >
    if is_take_down { "Take it down" } else { <Icon name={icons.thumbs_up}/>"Approve" }
  </button>
}

view Tally(board: Board, ballot: Ballot) {
  needed = ballot.voters.size / 2 + 1
  subject = if ballot.question is :take_down(_) { " the take-down" } else { "" }

  <div class="row tally">
    <span class="muted">"It needs {needed.with_noun("approval", "approvals")}."</span>
    for voter in ballot.voters {
      <div
        class="status"
        class.success={voter.vote == :approve}
        class.danger={voter.vote == :reject}
      >
        <span class="wraps">
          <Isolated text={board.players[voter.player].name}/>
          match voter.vote {
            some(:approve) => " approves{subject}"
            some(:reject) => " rejects{subject}"
            none => " is deciding"
          }
        </span>
      </div>
    }
  </div>
}
