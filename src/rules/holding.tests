import ../game { Word }
import ./samples {
  broken_game_rule, broken_rule, building, deal, end_turn, gathering, give_hand, put_forward,
  put_swap, true_trade, voting,
}

fn swap_to(edit db: State, player_id: Str, dealt: Str) {
  put_swap(edit db, player_id, dealt, [true_trade()])
}

test "once a hand is dealt, only its owner changes it" {
  (rule, other) = ("once a hand is dealt, only its owner changes it", "PLANTHEMBERSXYZ")
  expect broken_rule(building(), "bo", db => swap_to(edit db, "bo", other)) is none
  expect broken_rule(building(), "ann", db => give_hand(edit db, "bo", other)) == rule
  expect broken_rule(building(), "ann", db => db.hands.remove(("1", "bo"))) == rule
  expect broken_rule(gathering(), "bo", db => give_hand(edit db, "bo", other)) == rule
}

test "new ants only come by the deal, or by spending a swap" {
  (rule, other) = ("new ants only come by the deal, or by spending a swap", "PLANTHEMBERSXYZ")
  expect broken_rule(building(), "bo", db => give_hand(edit db, "bo", other)) == rule
  expect broken_rule(building(), "cy", db => swap_to(edit db, "cy", other)) is not none
  expect broken_rule(gathering(), "ann", db => give_hand(edit db, "ann", other)) == rule
  expect rule == broken_rule(gathering(), "ann", db => {
    deal(edit db)
    give_hand(edit db, "di", other)
  })
}

test "the deal leaves nobody out" {
  expect "the deal leaves nobody out" == broken_rule(gathering(), "ann", db => {
    deal(edit db)
    db.hands.remove(("1", "cy"))
  })
}

test "a swap is only spent in turn, and none is ever gained" {
  rule = "a swap is only spent in turn, and none is ever gained"
  expect broken_game_rule(voting(), "bo", game => { game.seats[1].swaps_left = 1 }) == rule

  (seat, swaps_left) = each((1, 3), (1, 0), (0, 1))
  expect rule == broken_game_rule(building(), "bo", game => {
    game.seats[seat].swaps_left = swaps_left
    end_turn(edit game)
  })
}

test "nobody spends an ant that they don't hold" {
  rule = "nobody spends an ant that they don't hold"
  expect broken_game_rule(building(), "bo", game => put_forward(edit game, "bo", "TOO", 1)) == rule

  // Ann's only P is in the bridge, but Bo still has his.
  anns_turn = Game { ..building(), turn: 0 }
  expect broken_game_rule(building(), "bo", game => put_forward(edit game, "bo", "TOP", 1)) is none
  expect broken_game_rule(anns_turn, "ann", game => put_forward(edit game, "ann", "TOP", 1)) == rule
}

test "a deal fills a hand, and a swap trades up to three of its ants" {
  rule = "a deal fills a hand, and a swap trades up to three of its ants"
  expect rule == broken_rule(gathering(), "ann", db => {
    deal(edit db)
    give_hand(edit db, "bo", "PLANT")
  })

  // These trade most of her ants, gain one, trade four, and trade one that's in the bridge.
  traded = each("ABCDEFGHIJKLMNO", "PLANTHEMBERSOILS", "PLANTHEMBERWXYZ", "XLANTHEMBERSOIL")
  anns_turn = Game { ..building(), turn: 0 }
  expect broken_rule(anns_turn, "ann", db => swap_to(edit db, "ann", traded)) == rule
}

test "every ant that's played comes from its player's own hand" {
  unpaid = Game { ..building(), bridge: [Word { text: "QUIZ", author_id: "ann", overlap: 0 }] }
  expect broken_game_rule(unpaid, "bo", end_turn)
    == "every ant that's played comes from its player's own hand"
}
