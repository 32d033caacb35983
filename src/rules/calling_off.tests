import ../game { Seat }
import ./samples { broken_game_rule, building, change_time }

const end_rule = "only the host calls a game off, or most guests if they're away"

fn without_host(asking: [Text]) -> Game {
  Game { ..building(), away: Set.of(["ann"]), asking_to_end: Set.of(asking) }
}

fn call_off(edit game: Game) { game.stage = :called_off }

test "while the host is there, only they call a game off" {
  expect broken_game_rule(building(), "ann", call_off) is none
  all_asking = Game { ..building(), asking_to_end: Set.of(["bo", "cy"]) }
  expect broken_game_rule(each(building(), all_asking), "bo", call_off) == end_rule
}

test "it takes more than half of the guests, whether they're away or not" {
  (guests, needed) = each((1, 1), (2, 2), (3, 2), (4, 3), (5, 3))
  names: List<Text> = ["ann", "bo", "cy", "di", "ed", "flo"]
  for asking in 0..=guests {
    var start = without_host(names[1..1 + asking])
    start.seats = names[..1 + guests].map(player_id => Seat { player_id })
    start.away.extend(names[2..1 + guests])
    expect broken_game_rule(start, "bo", call_off)
      == if asking >= needed { none } else { some(end_rule) }
  }
}

test "neither the host nor a stranger counts toward the guests' majority" {
  expect broken_game_rule(without_host(["bo", each("ann", "mal")]), "bo", call_off) == end_rule
}

test "a guest asks for themselves, at a table whose host is away" {
  rule = "a guest asks for themselves, at a table whose host is away"
  expect broken_game_rule(without_host([]), "cy", game => game.asking_to_end.add("cy")) is none
  expect broken_game_rule(without_host([]), "bo", game => game.asking_to_end.add("cy")) == rule

  cy_away_too = Game { ..building(), away: Set.of(["ann", "cy"]) }
  expect broken_game_rule(each(building(), cy_away_too), "cy", game => game.asking_to_end.add("cy"))
    == rule
}

test "an ask lasts until it's taken back or the host returns" {
  (rule, start) = ("an ask lasts until it's taken back or the host returns", without_host(["cy"]))
  expect broken_game_rule(start, "cy", game => game.asking_to_end.clear()) is none
  expect broken_game_rule(start, each("ann", "bo"), game => game.asking_to_end.clear()) == rule

  lapses = each(true, false)
  broken = broken_game_rule(start, "ann", game => {
    game.away.clear()
    game.came_back_at["ann"] = change_time
    if lapses { game.asking_to_end.clear() }
  })

  expect broken == if lapses { none } else { some(rule) }
}
