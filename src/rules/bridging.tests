import ./samples { add_proposal, approve_as_cy, broken_game_rule, building, put_forward, voting }

test "a word is proposed in turn, in its author's name" {
  rule = "a word is proposed in turn, in its author's name"
  expect broken_game_rule(building(), "bo", game => put_forward(edit game, "bo")) is none
  expect broken_game_rule(building(), "cy", game => put_forward(edit game, each("bo", "cy")))
    == rule
  expect broken_game_rule(building(), "bo", game => put_forward(edit game, "cy")) == rule
}

test "a word begins with the end of the one before" {
  overlap = each(0, 2, 4)
  expect broken_game_rule(building(), "bo", game => put_forward(edit game, "bo", overlap: overlap))
    == "a word begins with the end of the one before"
}

test "nobody votes for another player, or on their own word" {
  rule = "nobody votes for another player, or on their own word"
  expect broken_game_rule(voting(), "cy", game => { game.votes["cy"] = :approve }) is none
  expect broken_game_rule(voting(), "bo", game => { game.votes[each("bo", "cy")] = :approve })
    == rule
  expect broken_game_rule(voting(), "cy", game => { game.votes = Map() }) == rule

  left_over = Game { ..voting(), proposal: none }
  expect broken_game_rule(left_over, "bo", game => put_forward(edit game, "bo")) == rule
}

test "the bridge only changes by gaining an approved word" {
  rule = "the bridge only changes by gaining an approved word"
  expect broken_game_rule(voting(), "cy", approve_as_cy) is none
  expect broken_game_rule(voting(), "cy", add_proposal) == rule
  expect broken_game_rule(building(), "ann", game => game.bridge.clear()) == rule
}

test "a game ends for good when its gap is spanned" {
  rule = "a game ends for good when its gap is spanned"
  expect broken_game_rule(voting(gap: 11), "cy", approve_as_cy) is none
  expect broken_game_rule(voting(gap: 10), "cy", approve_as_cy) == rule
  expect broken_game_rule(building(), "ann", game => { game.stage = :spanned }) == rule

  over = Game { ..building(), stage: each(:spanned, :called_off) }
  expect broken_game_rule(over, "ann", game => { game.stage = :building }) == rule
}
