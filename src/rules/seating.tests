import ./samples { broken_game_rule, broken_rule, building, change_time, deal, gathering }

fn new_game(code: Str) -> Game {
  Game {
    ..gathering(),
    code,
    hosted_on: time.date(change_time),
    seats: [Seat { player_id: "ann" }],
  }
}

test "a game begins with only its host, and is never deleted" {
  rule = "a game begins with only its host, and is never deleted"
  fresh = new_game("FGH")
  expect broken_rule(gathering(), "ann", db => db.games.put("2", fresh)) is none
  expect broken_rule(gathering(), "bo", db => db.games.put("2", fresh)) == rule
  expect broken_rule(gathering(), "ann", db => db.games.put("2", Game { ..fresh, turn: 1 })) == rule
  used = each(
    Game { ..fresh, asking_to_end: Set.of(["bo"]) },
    Game { ..fresh, removed: Set.of(["bo"]) },
    Game { ..fresh, first_code: "JKM" },
    Game { ..fresh, has_taken_back: true },
    Game { ..fresh, has_taken_down: true },
    Game { ..fresh, fallen: building().bridge },
  )

  expect broken_rule(gathering(), "ann", db => db.games.put("2", used)) == rule
  expect broken_rule(fresh, "ann", db => db.games.put("2", gathering())) == rule
  expect broken_rule(gathering(), "ann", db => db.games.remove("1")) == rule
}

test "nobody hosts more than a hundred games in a day" {
  (rule, count) = ("nobody hosts more than a hundred games in a day", each(100, 101))
  broken = broken_rule(gathering(), "ann", db => {
    for number in 0..count { db.games.put("new {number}", new_game("{number}")) }
  })

  expect broken == if count == 100 { none } else { some(rule) }
  undated = Game { ..new_game("FGH"), hosted_on: none }
  expect broken_rule(gathering(), "ann", db => db.games.put("2", undated)) == rule
  expect broken_game_rule(new_game("FGH"), "ann", game => { game.hosted_on = none }) is not none
}

test "only its players change a game" {
  rule = "only its players change a game"
  expect broken_game_rule(gathering(), "di", game => { game.name = "Mine" }) == rule
  expect broken_game_rule(building(), "di", game => game.seats.push(Seat { player_id: "di" }))
    == rule
}

test "an outsider who sits down changes nothing else" {
  seated = Game { ..gathering(), seats: gathering().seats + [Seat { player_id: "di" }] }
  meddled = each(
    Game { ..seated, name: "Mine" },
    Game { ..seated, code: "FGH" },
    Game { ..seated, turn: 3 },
    Game { ..seated, step: 1 },
    Game { ..seated, seats: seated.seats.reversed() },
    Game { ..seated, seats: seated.seats + [Seat { player_id: "di" }] },
    Game { ..seated, seats: gathering().seats + [Seat { player_id: "di", swaps_left: 9 }] },
  )

  expect broken_rule(gathering(), "di", db => db.games.put("1", meddled))
    == "only its players change a game"
}

test "there's a sixth seat, and no seventh" {
  (taken, rule) = each((5, none), (6, some("only its players change a game")))
  seats = ["ann", "bo", "cy", "di", "ed", "flo"][..taken].map(player_id => Seat { player_id })
  late = Seat { player_id: "gus" }
  expect broken_game_rule(Game { ..gathering(), seats }, "gus", game => game.seats.push(late))
    == rule
}

test "nobody is seated by someone else" {
  seat = Seat { player_id: "di" }
  expect broken_game_rule(gathering(), "di", game => game.seats.push(seat)) is none
  expect broken_game_rule(gathering(), "ann", game => game.seats.push(seat))
    == "nobody is seated by someone else"
}

test "only the host removes another player" {
  actor = each("ann", "bo", "cy")
  broken = broken_game_rule(gathering(), actor, game => game.seats.truncate(2))
  expect (broken == "only the host removes another player") == (actor == "bo")
}

test "the host stays, and the rest keep their order" {
  rule = "the host stays, and the rest keep their order"
  expect broken_game_rule(gathering(), "bo", game => { _ = game.seats.remove(1) }) is none
  expect broken_game_rule(gathering(), "ann", game => { _ = game.seats.remove(0) }) == rule
  expect broken_game_rule(gathering(), "cy", game => game.seats.swap(1, 2)) == rule
  expect broken_game_rule(gathering(), "cy", game => game.seats.push(Seat { player_id: "cy" }))
    == rule
}

fn without_cy() -> Game {
  seats = gathering().seats[..2]
  Game { ..gathering(), code: "FGH", first_code: "BCD", removed: Set.of(["cy"]), seats }
}

fn broken_by_saving(game: Game, actor: Str) -> Text? {
  broken_rule(gathering(), actor, db => db.games.put("1", game))
}

test "a game keeps its name, and only a removal changes its code" {
  (rule, actor) = ("a game keeps its name, and only a removal changes its code", each("ann", "cy"))
  expect broken_game_rule(gathering(), actor, game => { game.name = "Mine" }) == rule
  expect broken_game_rule(gathering(), actor, game => { game.code = "FGH" }) == rule

  expect broken_by_saving(without_cy(), "ann") is none
  expect broken_by_saving(without_cy(), "cy") == rule
}

test "a game remembers just whom its host has removed" {
  rule = "a game remembers just whom its host has removed"
  expect broken_by_saving(Game { ..without_cy(), removed: Set() }, "ann") == rule
  too_many = Game { ..without_cy(), removed: Set.of(["cy", each("bo", "di")]) }
  expect broken_by_saving(too_many, "ann") == rule
  expect broken_game_rule(without_cy(), each("ann", "bo"), game => game.removed.clear()) == rule
}

test "a new code doesn't close the way in from an earlier game" {
  expect broken_by_saving(Game { ..without_cy(), first_code: each(none, some("FGH")) }, "ann")
    == "a new code doesn't close the way in from an earlier game"
}

test "a removal changes the code" {
  expect broken_by_saving(Game { ..without_cy(), code: "BCD" }, "ann")
    == "a removal changes the code"
}

test "only the host sets a game up, and the deal fixes that" {
  rule = "only the host sets a game up, and the deal fixes that"
  expect broken_game_rule(gathering(), "ann", game => { game.setup.gap = 10 }) is none
  expect broken_game_rule(gathering(), "bo", game => { game.setup.gap = 10 }) == rule
  expect broken_game_rule(gathering(), "bo", game => { game.host_id = "bo" }) == rule
  expect broken_game_rule(gathering(), "bo", game => { game.stage = :building }) == rule
  expect broken_game_rule(building(), "ann", game => { game.setup.gap = 10 }) == rule
  expect broken_game_rule(building(), "ann", game => { game.stage = :gathering }) == rule
  expect broken_game_rule(building(), "ann", game => game.seats.truncate(2)) == rule
}

test "a deal takes two players, and more ants than the gap" {
  (players, gap, is_fair) = each((2, 29, true), (2, 30, false), (1, 10, false))
  var start = gathering()
  start.seats.truncate(players)
  start.setup.gap = gap
  broken = broken_rule(start, "ann", deal)
  expect if is_fair {
    broken is none
  } else {
    broken == "a deal takes two players, and more ants than the gap"
  }
}
