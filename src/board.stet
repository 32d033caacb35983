// A game as one of its players sees it.
import server/backend { Now, User }
import ../share/setup { Setup }
import ./access
import ./account
import ./endings
import ./game { Game, Seat, Stage, Vote, Word }
import ./rules/terms
import ./state { State }
import ./turns

pub data Player {
  key id: Text,
  name: Text,
  is_host: Bool,
  is_away: Bool,
  is_overdue: Bool,
  is_asking_to_end: Bool,
  ants: Int,
}

pub data PlayedWord { key text: Text, overlap: Size, author: Int }
pub data Voter { key player: Int, vote: Vote? }
pub type Question = lay(PlayedWord) | take_down(PlayedWord)

pub data Ballot {
  question: Question,
  proposer: Int,
  voters: List<Voter>,
  taking_back_ends_turn: Bool,
}

// A player is named by their position in `players`.
pub data Board {
  id: Text,
  name: Text,
  code: Text,
  setup: Setup,
  stage: Stage,
  players: List<Player>,
  me: Int,
  hand: Text,  // in alphabetical order
  swaps_left: Int,
  bridge: List<PlayedWord>,
  fallen: List<PlayedWord>,
  proposal: Ballot?,
  why_no_take_down: Text?,
  turn: Int,
  step: Int,
  needs_me: Bool,
  may_call_off: Bool,
  may_ask_to_end: Bool,
  asks_needed: Int,
  ants_across: Int?,
  rematch_host: Text?,
}

export query show(user: User, now: Now, db: State, id: Text) -> Board {
  claim succeeds == (db.games.row(id) is some(saved) and terms.is_seated(saved, user.id))
  claim if succeeds and db.games.row(id) is some(saved) {
    terms.reports_result(saved, result.ants_across)
      and result.players.size == saved.seats.size
      and every i, seat in saved.seats {
        result.players[i].ants == terms.ants_held(saved, seat.player_id)
      }
  }

  // Players build on the words that are saved, and vote on the one that would join or leave them.
  claim if succeeds and db.games.row(id) is some(saved) {
    result.step == saved.step
      and result.bridge.map(word => (word.text, word.overlap))
        == saved.bridge.map(word => (word.text, word.overlap))
      and result.fallen.map(word => (word.text, word.overlap))
        == saved.fallen.map(word => (word.text, word.overlap))
      and asks_about(saved, result.proposal?.question)
  }

  // The page says "Your move" by `needs_me`, and that a vote is waiting by its having no voters.
  claim if succeeds and db.games.row(id) is some(saved) {
    result.needs_me == terms.is_needed(saved, user.id)
      and (result.proposal is some(shown) and shown.voters.is_empty()) == terms.has_no_voter(saved)
  }

  // A vote never stalls without telling everyone who could come back for it.
  claim if succeeds and db.games.row(id) is some(saved) and terms.could_end_stall(saved, user.id) {
    result.needs_me and result.proposal is some(shown) and shown.voters.is_empty()
  }

  game = access.own_game(db, user, id)
  me = position_of(game, user.id)
  Board {
    id,
    name: game.name,
    code: game.code,
    setup: game.setup,
    stage: game.stage,
    players: game.seats.map(seat => shown_player(db, game, seat, now)),
    me,
    hand: game.hand_of(user.id, access.own_hand(db, user, id).dealt).sorted().utf8_lossy(),
    swaps_left: game.seats[me].swaps_left,
    bridge: game.bridge.map(word => shown_word(game, word)),
    fallen: game.fallen.map(word => shown_word(game, word)),
    proposal: shown_ballot(game),
    why_no_take_down: turns.why_no_take_down(game, user.id),
    turn: game.turn,
    step: game.step,
    needs_me: game.needs(user.id),
    may_call_off: access.may_call_off(game, user),
    may_ask_to_end: access.may_ask_to_end(game, user),
    asks_needed: game.asks_needed(),
    ants_across: game.ants_across(),
    rematch_host: endings.rematch_for(db, user, id)
      .map(((_, next)) => account.name_of(db, next.host_id)),
  }
}

spec fn asks_about(game: Game, question: Question?) -> Bool {
  match (game.proposal?.motion, question) {
    (none, none) => true
    (some(:lay(word)), some(:lay(shown))) =>
      (shown.text, shown.overlap) == (word.text, word.overlap)
    (some(:take_down), some(:take_down(shown))) => {
      game.bridge.last() is some(word) and (shown.text, shown.overlap) == (word.text, word.overlap)
    }
    else => false
  }
}

fn shown_player(db: State, game: Game, seat: Seat, now: Moment) -> Player {
  id = seat.player_id
  Player {
    id,
    name: account.name_of(db, id),
    is_host: id == game.host_id,
    is_away: game.away.has(id),
    is_overdue: game.is_held_up_by(id, now),
    is_asking_to_end: game.asking_to_end.has(id),
    ants: game.ants_held_by(id),
  }
}

pub fn shown_word(game: Game, word: Word) -> PlayedWord {
  PlayedWord { text: word.text, overlap: word.overlap, author: position_of(game, word.author_id) }
}

fn shown_ballot(game: Game) -> Ballot? {
  proposal = try game.proposal
  voters = game.voters(proposal).map(seat => Voter {
    player: position_of(game, seat.player_id),
    vote: game.votes.get(seat.player_id),
  })

  word = shown_word(game, game.subject_of(proposal.motion))
  Ballot {
    question: if proposal.motion is :take_down { :take_down(word) } else { :lay(word) },
    proposer: position_of(game, proposal.proposer_id),
    voters,
    taking_back_ends_turn: game.has_taken_back,
  }
}

fn position_of(game: Game, player_id: Str) -> Int {
  game.seat_of(player_id) else panic("a game only names its own players")
}
