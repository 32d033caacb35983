import ./samples { broken_game_rule, voting }

test "only someone who holds up the table is sent away" {
  expect broken_game_rule(voting(), "cy", game => { game.away = Set.of(["cy"]) }) is none
  expect broken_game_rule(voting(), "bo", game => { game.away = Set.of(["cy"]) })
    == "only someone who holds up the table is sent away"
}
