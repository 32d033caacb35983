import ../game { Seat }
import ./samples { broken_game_rule, broken_rule, building, gathering }

test "a game begins with only its host, and is never deleted" {
  rule = "a game begins with only its host, and is never deleted"
  fresh = Game { ..gathering(), code: "FGH", seats: [Seat { player_id: "ann" }] }
  expect broken_rule(gathering(), "ann", db => db.games.put("2", fresh)) is none
  expect broken_rule(gathering(), "bo", db => db.games.put("2", fresh)) == rule
  expect broken_rule(fresh, "ann", db => db.games.put("2", gathering())) == rule
  expect broken_rule(gathering(), "ann", db => db.games.remove("1")) == rule
}

test "only its players change a game" {
  rule = "only its players change a game"
  expect broken_game_rule(gathering(), "di", game => { game.name = "Mine" }) == rule
  expect broken_game_rule(building(), "di", game => game.seats.push(Seat { player_id: "di" }))
    == rule
}

test "nobody is seated by someone else" {
  seat = Seat { player_id: "di" }
  expect broken_game_rule(gathering(), "di", game => game.seats.push(seat)) is none
  expect broken_game_rule(gathering(), "ann", game => game.seats.push(seat))
    == "nobody is seated by someone else"
}

test "only the host removes another player" {
  actor = each("ann", "bo", "cy")
  broken = broken_game_rule(gathering(), actor, game => game.seats.truncate(2))
  expect (broken == "only the host removes another player") == (actor == "bo")
}

test "only the host sets a game up, and the deal fixes that" {
  rule = "only the host sets a game up, and the deal fixes that"
  expect broken_game_rule(gathering(), "ann", game => { game.setup.gap = 10 }) is none
  expect broken_game_rule(gathering(), "bo", game => { game.setup.gap = 10 }) == rule
  expect broken_game_rule(gathering(), "bo", game => { game.host_id = "bo" }) == rule
  expect broken_game_rule(gathering(), "bo", game => { game.stage = :building }) == rule
  expect broken_game_rule(building(), "ann", game => { game.setup.gap = 10 }) == rule
  expect broken_game_rule(building(), "ann", game => { game.stage = :gathering }) == rule
  expect broken_game_rule(building(), "ann", game => game.seats.truncate(2)) == rule
}
