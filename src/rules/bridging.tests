import ../game { Seat, Vote, Word }
import ./samples {
  add_proposal, approve_as_cy, broken_game_rule, building, cast, drop_proposal, put_forward,
  reject_as_cy, take_back, voting,
}

test "a proposal is made in turn, in its proposer's name" {
  rule = "a proposal is made in turn, in its proposer's name"
  expect broken_game_rule(building(), "bo", game => put_forward(edit game, "bo")) is none
  expect broken_game_rule(building(), "cy", game => put_forward(edit game, each("bo", "cy")))
    == rule
  expect broken_game_rule(building(), "bo", game => put_forward(edit game, "cy")) == rule
}

// Returns the rule that Bo would break by this word.
fn broken_by(start: Game, text: Str, overlap: Size) -> Text? {
  broken_game_rule(start, "bo", game => put_forward(edit game, "bo", text, overlap))
}

fn after_first_word(text: Str) -> Game {
  Game { ..building(), bridge: [Word { text, author_id: "ann", overlap: 0 }] }
}

test "a word overlaps the one before as far as it can" {
  rule = "a word overlaps the one before as far as it can"
  expect broken_by(building(), "ANTHEM", each(0, 2, 4)) == rule

  // THERE ends with both E and ERE.
  expect broken_by(after_first_word("THERE"), "EREMITE", 3) is none
  expect broken_by(after_first_word("THERE"), "EREMITE", 1) == rule

  expect broken_by(Game { ..building(), bridge: [] }, "ANTHEM", 1) == rule
}

test "only a playable word is proposed" {
  rule = "only a playable word is proposed"
  expect broken_by(building(), each("ANThem", "ANT HEM", "ANT" + "E".repeat(18)), 3) == rule
  expect broken_by(after_first_word("ELSE"), "ELSE", 1) == rule

  var opening = Game { ..building(), bridge: [] }
  opening.setup.gap = 10
  expect broken_by(opening, "PLATONISM", 0) is none
  expect broken_by(opening, each("A", "METABOLISE"), 0) == rule
}

test "nobody votes for another player, or on their own proposal" {
  rule = "nobody votes for another player, or on their own proposal"
  unvoted = Game { ..voting(), votes: Map() }
  expect broken_game_rule(unvoted, "cy", game => cast(edit game, "cy", :approve)) is none
  expect broken_game_rule(voting(), "bo", game => { game.votes[each("bo", "cy")] = :approve })
    == rule
  expect broken_game_rule(voting(), "cy", game => { game.votes = Map() }) == rule

  cy_away = Game { ..unvoted, away: Set.of(["cy"]) }
  expect broken_game_rule(cy_away, "cy", game => { game.votes["cy"] = :approve }) == rule

  left_over = Game { ..voting(), proposal: none }
  expect broken_game_rule(left_over, "bo", game => put_forward(edit game, "bo")) == rule
}

test "the bridge only changes at its end, as the group has approved" {
  rule = "the bridge only changes at its end, as the group has approved"
  expect broken_game_rule(voting(), "cy", approve_as_cy) is none
  expect broken_game_rule(voting(), "cy", add_proposal) == rule
  expect broken_game_rule(building(), "ann", game => game.bridge.clear()) == rule

  // A word that stayed up for a vote would be paid for twice.
  expect rule == broken_game_rule(voting(), "cy", game => {
    approve_as_cy(edit game)
    game.proposal = voting().proposal
  })
}

test "only its proposer or the group drops a proposal" {
  rule = "only its proposer or the group drops a proposal"
  expect broken_game_rule(voting(), "bo", take_back) is none
  expect broken_game_rule(voting(), "cy", reject_as_cy) is none
  expect broken_game_rule(voting(), each("ann", "cy"), drop_proposal) == rule

  // One vote of three isn't enough, and nor is having nobody left to vote.
  crowded = Game { ..voting(), seats: voting().seats + [Seat { player_id: "di" }] }
  expect broken_game_rule(crowded, "cy", reject_as_cy) == rule
  deserted = Game { ..voting(), votes: Map(), away: Set.of(["ann", "cy"]) }
  expect broken_game_rule(deserted, "cy", drop_proposal) == rule
}

test "a vote closes as soon as its outcome is sure" {
  rule = "a vote closes as soon as its outcome is sure"
  vote = each(Vote.approve, :reject)
  expect broken_game_rule(voting(), "cy", game => { game.votes["cy"] = vote }) == rule
  expect broken_game_rule(voting(), "cy", game => { game.away = Set.of(["cy"]) }) == rule
}

test "a game ends for good when its gap is spanned" {
  rule = "a game ends for good when its gap is spanned"
  expect broken_game_rule(voting(gap: 11), "cy", approve_as_cy) is none
  expect broken_game_rule(voting(gap: 10), "cy", approve_as_cy) == rule
  expect broken_game_rule(building(), "ann", game => { game.stage = :spanned }) == rule

  over = Game { ..building(), stage: each(:spanned, :called_off) }
  expect broken_game_rule(over, "ann", game => { game.stage = :building }) == rule
}
