import ./samples { broken_game_rule, voting }

test "only someone who holds up the table is sent away" {
  unvoted = Game { ..voting(), votes: Map() }
  expect broken_game_rule(unvoted, "cy", game => { game.away = Set.of(["cy"]) }) is none
  expect broken_game_rule(unvoted, "bo", game => { game.away = Set.of(["cy"]) })
    == "only someone who holds up the table is sent away"
}
