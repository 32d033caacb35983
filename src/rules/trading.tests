import ../state { TalkEntry }
import ./samples {
  broken_rule, building, deal, gathering, give_hand, put_swap, sample_hand, swapped_hand,
  true_trade,
}

fn broken_by_swap(trades: List<Trade>) -> Text? {
  broken_rule(building(), "bo", db => put_swap(edit db, "bo", swapped_hand, trades))
}

// Bo has swapped once, and it's his turn again.
fn broken_after_swap(make_edit: fn(edit State)) -> Text? {
  var before = State {}
  before.games.insert("1", building())
  for player_id in ["ann", "cy"] { give_hand(edit before, player_id, sample_hand) }
  put_swap(edit before, "bo", swapped_hand, [true_trade()])
  before.games.put("1", building())
  samples.broken_rule_from(before, "bo", 0, make_edit)
}

// Line 1 says that Bo has swapped his three new ants back.
fn swap_back(edit db: State, earlier: List<Trade>, line: Int = 1) {
  back = Trade { line, given_up: "XYZ".bytes, drawn: "ILO".bytes }
  put_swap(edit db, "bo", sample_hand, earlier + [back], line)
}

test "each swap adds its letters, and changes no earlier ones" {
  rule = "each swap adds its letters, and changes no earlier ones"
  expect broken_by_swap([true_trade()]) is none
  expect broken_by_swap([]) == rule and broken_by_swap([true_trade(), true_trade()]) == rule

  altered = Trade { ..true_trade(), drawn: "WYZ".bytes }
  expect broken_after_swap(db => swap_back(edit db, [true_trade()])) is none
  expect broken_after_swap(db => swap_back(edit db, [])) == rule
  expect broken_after_swap(db => swap_back(edit db, [altered])) == rule

  expect rule == broken_rule(gathering(), "ann", db => {
    deal(edit db)
    give_hand(edit db, "bo", sample_hand, [true_trade()])
  })
}

test "a swap names the ants that left and joined the hand" {
  (given_up, drawn) =
    each(("XYZ", "ILO"), ("ILP", "XYZ"), ("ILO", "XYY"), ("ILO", "XY"), ("ILO", "EXYZ"))
  expect broken_by_swap([Trade { line: 0, given_up: given_up.bytes, drawn: drawn.bytes }])
    == "a swap names the ants that left and joined the hand"
}

test "a swap's letters belong to the line that it adds" {
  rule = "a swap's letters belong to the line that it adds"
  expect broken_by_swap([Trade { ..true_trade(), line: 1 }]) == rule
  expect broken_after_swap(db => swap_back(edit db, [true_trade()], line: 0)) == rule

  entry = each(
    TalkEntry { player_id: "ann", event: :swapped(3) },
    TalkEntry { player_id: "bo", event: :swapped(2) },
    TalkEntry { player_id: "bo", event: :passed },
  )

  expect rule == broken_rule(building(), "bo", db => {
    put_swap(edit db, "bo", swapped_hand, [true_trade()])
    db.talk.put(("1", 0), entry)
  })
}
