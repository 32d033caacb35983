// These tests break each rule in `State.rules` on purpose. The mutations never do, so nothing else
// would notice if a rule were weakened or removed.
import ./game { Seat, Word }

fn gathering() -> Game {
  seats = ["ann", "bo", "cy"].map(player_id => Seat { player_id })
  Game { name: "Creek", host_id: "ann", code: "BCD", seats }
}

// Ann has played PLANT, and it's Bo's turn.
fn building() -> Game {
  plant = Word { text: "PLANT", author_id: "ann", overlap: 0 }
  Game { ..gathering(), stage: :building, bridge: [plant], turn: 1 }
}

fn put_forward(edit game: Game, author_id: Str, text: Str = "ANTHEM", overlap: Size = 3) {
  game.proposal = Word { text, author_id, overlap }
}

fn give_hand(edit db: State, player_id: Str, dealt: Str) {
  db.hands.put(("1", player_id), Private(player_id, Hand { dealt: dealt.bytes }))
}

// Returns the rule that `actor` would break by this edit, in a State whose one game has the id "1".
fn broken_rule(start: Game, actor: Str, role: Int = 0, make_edit: fn(edit State)) -> Text? {
  var before = State {}
  before.games.insert("1", start)
  if start.stage is not :gathering {
    for seat in start.seats { give_hand(edit before, seat.player_id, "PLANTHEMBERSOIL") }
  }

  var after = copy before, tx = saved_state.fake_tx(actor, Moment.epoch(), role)
  make_edit(edit after)
  saved_state.run_rules(before, after, edit tx)
  tx.broken_rule.map(rule => "{rule.text()}")
}

fn broken_game_rule(start: Game, actor: Str, make_edit: fn(edit Game)) -> Text? {
  broken_rule(start, actor, db => { _ = db.games.update("1", make_edit) })
}

test "only staff can set someone else's name" {
  expect broken_rule(gathering(), "ann", db => db.names.put("ann", "Ann")) is none
  expect broken_rule(gathering(), "bo", db => db.names.put("ann", "Ann")) is not none
  expect broken_rule(gathering(), "bo", Role.staff.rank(), db => db.names.put("ann", "Ann")) is none
}

test "a game begins with only its host, and is never deleted" {
  rule = "a game begins with only its host, and is never deleted"
  fresh = Game { ..gathering(), code: "FGH", seats: [Seat { player_id: "ann" }] }
  expect broken_rule(gathering(), "ann", db => db.games.put("2", fresh)) is none
  expect broken_rule(gathering(), "bo", db => db.games.put("2", fresh)) == rule
  expect broken_rule(fresh, "ann", db => db.games.put("2", gathering())) == rule
  expect broken_rule(gathering(), "ann", db => db.games.remove("1")) == rule
}

test "only its players change a game" {
  rule = "only its players change a game"
  expect broken_game_rule(gathering(), "di", game => { game.name = "Mine" }) == rule
  expect broken_game_rule(building(), "di", game => game.seats.push(Seat { player_id: "di" }))
    == rule
}

test "nobody is seated by someone else" {
  seat = Seat { player_id: "di" }
  expect broken_game_rule(gathering(), "di", game => game.seats.push(seat)) is none
  expect broken_game_rule(gathering(), "ann", game => game.seats.push(seat))
    == "nobody is seated by someone else"
}

test "only the host removes another player" {
  actor = each("ann", "bo", "cy")
  broken = broken_game_rule(gathering(), actor, game => game.seats.truncate(2))
  expect (broken == "only the host removes another player") == (actor == "bo")
}

test "only the host sets a game up, and the deal fixes that" {
  rule = "only the host sets a game up, and the deal fixes that"
  expect broken_game_rule(gathering(), "ann", game => { game.setup.gap = 10 }) is none
  expect broken_game_rule(gathering(), "bo", game => { game.setup.gap = 10 }) == rule
  expect broken_game_rule(gathering(), "bo", game => { game.host_id = "bo" }) == rule
  expect broken_game_rule(gathering(), "bo", game => { game.stage = :building }) == rule
  expect broken_game_rule(building(), "ann", game => { game.setup.gap = 10 }) == rule
  expect broken_game_rule(building(), "ann", game => { game.stage = :gathering }) == rule
  expect broken_game_rule(building(), "ann", game => game.seats.truncate(2)) == rule
}

test "once a hand is dealt, only its owner changes it" {
  (rule, other) = ("once a hand is dealt, only its owner changes it", "ABCDEFGHIJKLMNO")
  expect broken_rule(building(), "bo", db => give_hand(edit db, "bo", other)) is none
  expect broken_rule(building(), "ann", db => give_hand(edit db, "bo", other)) == rule
  expect broken_rule(building(), "ann", db => db.hands.remove(("1", "bo"))) == rule
  expect broken_rule(gathering(), "bo", db => give_hand(edit db, "bo", other)) == rule
}

test "a word is proposed in turn, in its author's name" {
  rule = "a word is proposed in turn, in its author's name"
  expect broken_game_rule(building(), "bo", game => put_forward(edit game, "bo")) is none
  expect broken_game_rule(building(), "cy", game => put_forward(edit game, each("bo", "cy")))
    == rule
  expect broken_game_rule(building(), "bo", game => put_forward(edit game, "cy")) == rule
}

test "a word begins with the end of the one before" {
  overlap = each(0, 2, 4)
  expect broken_game_rule(building(), "bo", game => put_forward(edit game, "bo", overlap: overlap))
    == "a word begins with the end of the one before"
}

test "every ant that's played comes from its player's own hand" {
  rule = "every ant that's played comes from its player's own hand"
  expect broken_game_rule(building(), "bo", game => put_forward(edit game, "bo", "TOO", 1)) == rule
  expect broken_rule(building(), "ann", db => give_hand(edit db, "ann", "ABCDEFGHIJKLMNO")) == rule
  expect broken_rule(building(), "ann", db => give_hand(edit db, "ann", "PLANTHEMBERSOILS")) == rule
}

// Bo has proposed ANTIHERO, which would bring the bridge to 10 ants, and Ann has approved it.
fn voting(gap: Int = 18) -> Game {
  var game = building()
  game.setup.gap = gap
  put_forward(edit game, "bo", "ANTIHERO")
  game.votes["ann"] = :approve
  game
}

fn add_proposal(edit game: Game) {
  game.bridge.push(game.proposal.take() else panic("there's none"))
}

fn approve_as_cy(edit game: Game) {
  game.votes["cy"] = :approve
  add_proposal(edit game)
}

test "nobody votes for another player, or on their own word" {
  rule = "nobody votes for another player, or on their own word"
  expect broken_game_rule(voting(), "cy", game => { game.votes["cy"] = :approve }) is none
  expect broken_game_rule(voting(), "bo", game => { game.votes[each("bo", "cy")] = :approve })
    == rule
  expect broken_game_rule(voting(), "cy", game => { game.votes = Map() }) == rule

  left_over = Game { ..voting(), proposal: none }
  expect broken_game_rule(left_over, "bo", game => put_forward(edit game, "bo")) == rule
}

test "the bridge only changes by gaining an approved word" {
  rule = "the bridge only changes by gaining an approved word"
  expect broken_game_rule(voting(), "cy", approve_as_cy) is none
  expect broken_game_rule(voting(), "cy", add_proposal) == rule
  expect broken_game_rule(building(), "ann", game => game.bridge.clear()) == rule
}

test "only someone who holds up the table is sent away" {
  expect broken_game_rule(voting(), "cy", game => { game.away = Set.of(["cy"]) }) is none
  expect broken_game_rule(voting(), "bo", game => { game.away = Set.of(["cy"]) })
    == "only someone who holds up the table is sent away"
}

test "a game ends for good when its gap is spanned" {
  rule = "a game ends for good when its gap is spanned"
  expect broken_game_rule(voting(gap: 11), "cy", approve_as_cy) is none
  expect broken_game_rule(voting(gap: 10), "cy", approve_as_cy) == rule
  expect broken_game_rule(building(), "ann", game => { game.stage = :spanned }) == rule

  over = Game { ..building(), stage: each(:spanned, :called_off) }
  expect broken_game_rule(over, "ann", game => { game.stage = :building }) == rule
}

test "only players talk, each in their own name" {
  (actor, speaker) = (each("ann", "mal"), each("ann", "bo", "mal"))
  entry = TalkEntry { player_id: speaker, event: :said("Hello") }
  broken = broken_rule(building(), actor, db => db.talk.put(("1", 0), entry))
  expect (broken is none) == (actor == "ann" and speaker == "ann")
}

test "only a player offers another game" {
  expect broken_rule(building(), "bo", db => db.rematches.put("1", "FGH")) is none
  expect broken_rule(building(), "mal", db => db.rematches.put("1", "FGH")) is not none
}
