// Helpers for the tests that break each rule on purpose. The mutations never do, so nothing else
// would notice if a rule were weakened or removed.
import server/private_rows { Private }
import server/saved_state
import ../game { Game, Proposal, Seat, Vote, Word }
import ../state { Hand, State, TalkEntry }
import ../talk { Trade }

// In each sample, the last move was a minute before this.
pub const change_time = Moment.epoch() + 1m

pub const sample_hand = "PLANTHEMBERSOIL"
pub const swapped_hand = "PLANTHEMBERSXYZ"

// This turns the first of those into the second.
pub fn true_trade() -> Trade { Trade { line: 0, given_up: "ILO".bytes, drawn: "XYZ".bytes } }

pub fn gathering() -> Game {
  seats = ["ann", "bo", "cy"].map(player_id => Seat { player_id })
  Game { name: "Creek", host_id: "ann", code: "BCD", seats }
}

// Ann has played PLANT, and it's Bo's turn.
pub fn building() -> Game {
  plant = Word { text: "PLANT", author_id: "ann", overlap: 0 }
  Game { ..gathering(), stage: :building, bridge: [plant], turn: 1 }
}

fn count_move(edit game: Game) {
  game.step += 1
  game.last_move_at = change_time
}

pub fn cast(edit game: Game, voter_id: Str, vote: Vote) {
  game.votes[voter_id] = vote
  game.last_move_at = change_time
}

pub fn put_forward(edit game: Game, author_id: Str, text: Str = "ANTHEM", overlap: Size = 3) {
  game.proposal = Proposal.to_lay(Word { text, author_id, overlap })
  count_move(edit game)
}

pub fn end_turn(edit game: Game) { give_turn(edit game, (game.turn + 1) % game.seats.size) }

pub fn give_turn(edit game: Game, seat: Int) {
  game.turn = seat
  game.has_taken_back = false
  game.has_taken_down = false
  count_move(edit game)
}

pub fn give_hand(edit db: State, player_id: Str, dealt: Str, trades: List<Trade> = []) {
  db.hands.put(("1", player_id), Private(player_id, Hand { dealt: dealt.bytes, trades }))
}

// Spends the swap of whoever's turn it is, and adds a line which says that three ants were traded.
pub fn put_swap(edit db: State, player_id: Str, dealt: Str, trades: List<Trade>, line: Int = 0) {
  give_hand(edit db, player_id, dealt, trades)
  db.talk.put(("1", line), TalkEntry { player_id, event: :swapped(3) })
  _ = db.games.update("1", game => {
    game.seats[game.turn].swaps_left -= 1
    end_turn(edit game)
  })
}

pub fn deal(edit db: State) {
  var game = db.games.get("1") else panic("there's none")
  for seat in game.seats { give_hand(edit db, seat.player_id, sample_hand) }
  game.stage = :building
  game.last_move_at = change_time
  db.games.put("1", game)
}

// Returns the rule that `actor` would break by this edit, in a State whose one game has the id "1".
pub fn broken_rule(start: Game, actor: Str, role: Int = 0, make_edit: fn(edit State)) -> Text? {
  var before = State {}
  before.games.insert("1", start)
  if start.stage is not :gathering {
    for seat in start.seats { give_hand(edit before, seat.player_id, sample_hand) }
  }

  broken_rule_from(before, actor, role, make_edit)
}

pub fn broken_rule_from(before: State, actor: Str, role: Int, make_edit: fn(edit State)) -> Text? {
  var after = copy before, tx = saved_state.fake_tx(actor, change_time, role)
  make_edit(edit after)
  saved_state.run_rules(before, after, edit tx)
  tx.broken_rule.map(rule => "{rule.text()}")
}

pub fn broken_game_rule(start: Game, actor: Str, make_edit: fn(edit Game)) -> Text? {
  broken_rule(start, actor, db => { _ = db.games.update("1", make_edit) })
}

// Bo has proposed ANTIHERO, which would bring the bridge to 10 ants, and Ann has approved it.
pub fn voting(gap: Int = 18) -> Game {
  var game = building()
  game.setup.gap = gap
  put_forward(edit game, "bo", "ANTIHERO")
  game.votes["ann"] = :approve
  Game { ..game, last_move_at: Moment.epoch() }
}

pub fn add_proposal(edit game: Game) {
  some(:lay(word)) = game.proposal.take()?.motion else panic("there's none")
  game.bridge.push(word)
  end_turn(edit game)
}

pub fn approve_as_cy(edit game: Game) {
  cast(edit game, "cy", :approve)
  add_proposal(edit game)
}

pub fn drop_proposal(edit game: Game) {
  game.proposal = none
  count_move(edit game)
}

pub fn take_back(edit game: Game) {
  drop_proposal(edit game)
  game.has_taken_back = true
}

pub fn reject_as_cy(edit game: Game) {
  cast(edit game, "cy", :reject)
  drop_proposal(edit game)
  end_turn(edit game)
}
