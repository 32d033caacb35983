import ../game { Seat }
import ./samples {
  approve_as_cy, broken_game_rule, building, cast, change_time, drop_proposal, end_turn, gathering,
  give_turn, reject_as_cy, take_back, voting,
}

test "only someone who holds up the table is sent away" {
  unvoted = Game { ..voting(), votes: Map() }
  expect broken_game_rule(unvoted, "cy", game => { game.away = Set.of(["cy"]) }) is none
  expect broken_game_rule(unvoted, "bo", game => { game.away = Set.of(["cy"]) })
    == "only someone who holds up the table is sent away"
}

test "patience lasts two minutes, and only runs out for someone who owes a vote" {
  (waited, absent) = (each(2m - 1ms, 2m), each("ann", "bo", "cy"))
  seats = voting().seats + [Seat { player_id: "di" }]
  start = Game { ..voting(), seats, last_move_at: change_time - waited }
  broken = broken_game_rule(start, "di", game => { game.away = Set.of([absent]) })
  expect (broken is none) == (waited == 2m and absent == "cy")
}

fn bring_back_cy(edit game: Game, time: Moment) {
  game.away = Set()
  game.came_back_at["cy"] = time
}

test "nobody is brought back by someone else" {
  cy_away = Game { ..building(), away: Set.of(["cy"]) }
  expect broken_game_rule(cy_away, "cy", game => bring_back_cy(edit game, change_time)) is none
  expect broken_game_rule(cy_away, "ann", game => bring_back_cy(edit game, change_time))
    == "only someone who holds up the table is sent away"
}

const turn_rule = "a turn that's over goes to the next player at the table"

test "only its own player gives up a turn, and not during a vote or before the deal" {
  expect broken_game_rule(building(), "bo", end_turn) is none
  expect broken_game_rule(building(), each("ann", "cy"), end_turn) == turn_rule
  expect broken_game_rule(voting(), "bo", end_turn) == turn_rule
  expect broken_game_rule(gathering(), "ann", end_turn) == turn_rule
}

test "a turn skips just those who are away" {
  cy_away = Game { ..building(), away: Set.of(["cy"]) }
  expect broken_game_rule(cy_away, "bo", game => give_turn(edit game, 0)) is none
  expect broken_game_rule(cy_away, "bo", game => give_turn(edit game, 2)) == turn_rule
  expect broken_game_rule(building(), "bo", game => give_turn(edit game, each(-1, 0, 3)))
    == turn_rule
}

test "the group's decision ends a turn, and a first take-back doesn't" {
  is_liked = each(true, false)
  expect turn_rule == broken_game_rule(voting(), "cy", game => {
    if is_liked { approve_as_cy(edit game) } else { reject_as_cy(edit game) }
    game.turn = 1
  })

  expect turn_rule == broken_game_rule(voting(), "bo", game => {
    drop_proposal(edit game)
    end_turn(edit game)
  })
}

test "a second take-back ends a turn" {
  once = Game { ..voting(), has_taken_back: true }
  expect broken_game_rule(once, "bo", take_back) == turn_rule
  expect none == broken_game_rule(once, "bo", game => {
    drop_proposal(edit game)
    end_turn(edit game)
  })
}

test "a take-back is remembered for just the rest of its turn" {
  rule = "a take-back is remembered for just the rest of its turn"
  expect broken_game_rule(voting(), "bo", drop_proposal) == rule
  expect broken_game_rule(building(), "cy", game => { game.has_taken_back = true }) == rule

  once = Game { ..building(), has_taken_back: true }
  expect broken_game_rule(once, "bo", game => { game.has_taken_back = false }) == rule
  expect broken_game_rule(once, "bo", game => give_turn(edit game, 1)) == rule
  expect rule == broken_game_rule(once, "bo", game => {
    end_turn(edit game)
    game.has_taken_back = true
  })
}

test "an author who loses a vote by skipping a voter loses the turn too" {
  seats = voting().seats + [Seat { player_id: "di" }]
  var tied = Game { ..voting(), seats, last_move_at: change_time - 2m }
  tied.votes["cy"] = :reject
  expect turn_rule == broken_game_rule(tied, "bo", game => {
    game.away = Set.of(["di"])
    drop_proposal(edit game)
  })
}

test "a swap ends a turn" {
  expect broken_game_rule(building(), "bo", game => { game.seats[1].swaps_left = 1 }) == turn_rule
}

test "the step goes up with each move" {
  rule = "the step goes up with each move"
  expect broken_game_rule(building(), "bo", game => { game.turn = 2 }) == rule
  expect broken_game_rule(voting(), "bo", game => { game.proposal = none }) == rule
  expect broken_game_rule(building(), "bo", game => { game.step -= 1 }) == rule
  expect broken_game_rule(building(), "cy", game => { game.step += 1 }) == rule
}

test "a slow player stays overdue until the game gets on" {
  stalled = Game { ..voting(), last_move_at: change_time - 2m }
  expect broken_game_rule(stalled, "ann", game => cast(edit game, "ann", :approve))
    == "a slow player stays overdue until the game gets on"
}

test "the wait starts again just when the game gets on" {
  rule = "the wait starts again just when the game gets on"
  expect broken_game_rule(building(), "bo", game => { game.last_move_at = change_time }) == rule
  expect broken_game_rule(building(), "cy", game => { game.last_move_at -= 5m }) == rule

  wrong_time = each(Moment.epoch(), change_time + 24h)
  expect rule == broken_game_rule(building(), "bo", game => {
    end_turn(edit game)
    game.last_move_at = wrong_time
  })

  expect rule == broken_game_rule(Game { ..voting(), votes: Map() }, "cy", game => {
    cast(edit game, "cy", :approve)
    game.last_move_at = wrong_time
  })
}

test "whoever comes back gets two minutes of their own" {
  rule = "whoever comes back gets two minutes of their own"
  (cy_away, delay) = (Game { ..building(), away: Set.of(["cy"]) }, each(0s, 24h))
  expect broken_game_rule(cy_away, "cy", game => { game.away = Set() }) == rule
  broken = broken_game_rule(cy_away, "cy", game => bring_back_cy(edit game, change_time + delay))
  expect broken == if delay == 0s { none } else { some(rule) }
  expect broken_game_rule(building(), "cy", game => bring_back_cy(edit game, change_time)) == rule
}
