import ../game { Proposal, Word }
import ./samples {
  broken_game_rule, building, cast, drop_proposal, end_turn, put_forward, reject_as_cy, take_back,
}

const plant = Word { text: "PLANT", author_id: "ann", overlap: 0 }
const anthem = Word { text: "ANTHEM", author_id: "ann", overlap: 3 }

// Bo has proposed taking down ANTHEM, and Ann has approved.
fn voting_down() -> Game {
  proposal = Proposal { proposer_id: "bo", motion: :take_down }
  var game = Game { ..building(), bridge: [plant, anthem], proposal }
  game.votes["ann"] = :approve
  game
}

fn drop_last(edit game: Game) {
  game.fallen.push(game.bridge.pop() else panic("there's none"))
  game.has_taken_down = true
  drop_proposal(edit game)
}

fn pass_as_cy(edit game: Game) {
  cast(edit game, "cy", :approve)
  drop_last(edit game)
}

// Returns the rule that Cy would break by passing the take-down, and making this edit too.
fn broken_by(make_edit: fn(edit Game)) -> Text? {
  broken_game_rule(voting_down(), "cy", game => {
    pass_as_cy(edit game)
    make_edit(edit game)
  })
}

// Returns the rule that `actor` would break by proposing a take-down in Bo's name.
fn broken_by_proposing(start: Game, actor: Str = "bo") -> Text? {
  broken_game_rule(start, actor, game => {
    put_forward(edit game, "bo")
    game.proposal = voting_down().proposal
  })
}

test "a word only leaves the bridge from its end, by the group's vote" {
  rule = "the bridge only changes at its end, as the group has approved"
  expect broken_game_rule(voting_down(), "cy", pass_as_cy) is none
  expect broken_game_rule(voting_down(), each("bo", "cy"), drop_last) == rule
  expect broken_by(game => game.bridge.clear()) == rule
  expect broken_by(game => { game.bridge = [anthem] }) == rule

  // An approval of a new word is no approval of a take-down.
  expect broken_game_rule(samples.voting(), "cy", pass_as_cy) == rule
}

test "a take-down is proposed, taken back and rejected as a word is" {
  expect broken_by_proposing(building()) is none
  expect broken_by_proposing(building(), "cy")
    == "a proposal is made in turn, in its proposer's name"
  expect broken_game_rule(voting_down(), "bo", take_back) is none
  expect broken_game_rule(voting_down(), "cy", reject_as_cy) is none
  expect broken_game_rule(voting_down(), "ann", drop_proposal)
    == "only its proposer or the group drops a proposal"
}

test "a take-down leaves the turn, and its take-back, with the proposer" {
  expect broken_by(end_turn) == "a turn that's over goes to the next player at the table"
  expect broken_game_rule(Game { ..voting_down(), away: Set.of(["bo"]) }, "cy", pass_as_cy)
    == "a turn that's over goes to the next player at the table"
  expect "a take-back is remembered for just the rest of its turn"
    == broken_game_rule(Game { ..voting_down(), has_taken_back: true }, "cy", game => {
      pass_as_cy(edit game)
      game.has_taken_back = false
    })
}

test "the water gains just the words taken down, and loses none" {
  rule = "the water gains just the words taken down, and loses none"
  expect broken_by(game => game.fallen.clear()) == rule
  expect broken_by(game => { game.fallen[0].author_id = "bo" }) == rule
  expect broken_game_rule(building(), "bo", game => game.fallen.push(anthem)) == rule
  expect broken_game_rule(
    Game { ..building(), fallen: [anthem] },
    "ann",
    game => game.fallen.clear(),
  ) == rule
}

test "a take-down is only voted on if it could be made" {
  rule = "a take-down is only voted on if it could be made"
  expect broken_by_proposing(Game { ..building(), bridge: [] }) == rule
  expect broken_by_proposing(Game { ..building(), has_taken_down: true }) == rule

  // There are 40 ants in hand.
  var wide = building()
  wide.setup.gap = each(39, 40)
  expect broken_by_proposing(wide) == if wide.setup.gap == 40 { some(rule) } else { none }
}

// A whole change that did this would break an earlier rule first.
test "a take-down leaves more ants in hand than the gap takes" {
  var after = voting_down()
  pass_as_cy(edit after)
  expect leaves_ants_to_cross(voting_down(), after)
  after.setup.hand_size = 8
  after.setup.gap = each(20, 21)
  expect leaves_ants_to_cross(voting_down(), after) == (after.setup.gap == 20)
}

test "a take-down is remembered for just the rest of its turn" {
  (rule, once) = ("only one word comes down in a turn", Game { ..building(), has_taken_down: true })
  expect broken_by(game => { game.has_taken_down = false }) == rule
  expect broken_game_rule(once, "bo", game => { game.has_taken_down = false }) == rule
  expect broken_game_rule(building(), "cy", game => { game.has_taken_down = true }) == rule
  expect broken_game_rule(once, "bo", end_turn) is none
  expect rule == broken_game_rule(once, "bo", game => {
    end_turn(edit game)
    game.has_taken_down = true
  })
}
