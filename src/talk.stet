// A game's running record of what its players have said and done.
import server/backend { User }
import ./access
import ./account
import ./game { Proposal }
import ./rules/trading
import ./state { State }

pub type Message = Text
  where not it.is_blank() and it.char_count() <= 200, "Write a message of up to 200 characters."

pub type Event =
  | said(Message)
  | got_approval(word: Text)
  | got_rejection(word: Text)
  | took_back(word: Text)
  | passed
  | went_away
  | came_back
  | swapped(count: Int)
  | proposed_take_down(word: Text, outcome: Outcome)

pub type Outcome = approved | rejected | taken_back | called_off

// The letters of the swap that has the number `line` in the talk, in alphabetical order.
pub data Trade { line: Int, given_up: List<u8>, drawn: List<u8> }

// `seat` is none for someone who left before the deal. Only the reader's own swaps have a `trade`,
// and not those that an older build saved.
pub data Line { key number: Int, name: Text, seat: Int?, event: Event, trade: Trade? }

const max_lines = 200

// Gives the oldest line first.
export query lines(user: User, db: State, id: Text) -> List<Line> {
  // A line has just the letters that the reader's own hand has kept for it.
  claim if succeeds {
    spec kept = trading.trades_in(db.hands.row((id, user.id)))
    every line in result {
      line.trade == kept.first_where(trade => trade.line == line.number)
    }
  }

  // No line is left out.
  claim if succeeds {
    every number: Int {
      if db.talk.row((id, number)) is some(entry) {
        any line in result { line.number == number and line.event == entry.event }
      }
    }
  }

  game = access.own_game(db, user, id)
  trades = access.own_hand(db, user, id).trades
  db.talk.all().under(id).to_list().map((((_, number), entry)) => Line {
    number,
    name: account.name_of(db, entry.player_id),
    seat: game.seat_of(entry.player_id),
    event: entry.event,
    trade: trades.first_where(trade => trade.line == number),
  })
}

export mutation say(user: User, edit db: State, id: Text, message: Message) {
  _ = access.own_game(db, user, id)
  record(edit db, id, user.id, :said(message))
}

// Tells the table how a proposal to lay or take down `word` ended.
pub fn record_outcome(edit db: State, id: Str, proposal: Proposal, word: Str, outcome: Outcome) {
  event: Event = match (proposal.motion, outcome) {
    (:take_down, _) => :proposed_take_down(word, outcome)
    (:lay(_), :approved) => :got_approval(word)
    (:lay(_), :rejected) => :got_rejection(word)
    (:lay(_), :taken_back) => :took_back(word)
    (:lay(_), :called_off) => return
  }

  record(edit db, id, proposal.proposer_id, event)
}

pub fn record(edit db: State, id: Str, player_id: Str, take event: Event) {
  claim next_number(db, id) == next_number(old db, id) + 1
  claim db.talk.row((id, next_number(old db, id))) is some(entry)
    and entry.player_id == player_id
    and entry.event == event

  number = next_number(db, id)
  db.talk.insert((id, number), state.TalkEntry { player_id, event })
  db.talk.remove((id, number - max_lines))
}

// The newest line is always kept, so a game never uses a number twice.
pub fn next_number(db: State, id: Str) -> Int {
  claim every number: Int { db.talk.row((id, number)) is none or number < result }
  claim db.talk.row((id, result - 1)) is not none
    or (result == 0 and every number: Int { db.talk.row((id, number)) is none })

  newest = db.talk.all().under(id).reversed().limit(1).keys()
  if newest.first() is some((_, last)) { last + 1 } else { 0 }
}
