import ./samples { broken_game_rule, broken_rule, building, gathering, give_hand, put_forward }

test "once a hand is dealt, only its owner changes it" {
  (rule, other) = ("once a hand is dealt, only its owner changes it", "ABCDEFGHIJKLMNO")
  expect broken_rule(building(), "bo", db => give_hand(edit db, "bo", other)) is none
  expect broken_rule(building(), "ann", db => give_hand(edit db, "bo", other)) == rule
  expect broken_rule(building(), "ann", db => db.hands.remove(("1", "bo"))) == rule
  expect broken_rule(gathering(), "bo", db => give_hand(edit db, "bo", other)) == rule
}

test "every ant that's played comes from its player's own hand" {
  rule = "every ant that's played comes from its player's own hand"
  expect broken_game_rule(building(), "bo", game => put_forward(edit game, "bo", "TOO", 1)) == rule
  expect broken_rule(building(), "ann", db => give_hand(edit db, "ann", "ABCDEFGHIJKLMNO")) == rule
  expect broken_rule(building(), "ann", db => give_hand(edit db, "ann", "PLANTHEMBERSOILS")) == rule
}
