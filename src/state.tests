import ./rules/samples { broken_rule, building, gathering }

test "only staff can set someone else's name" {
  expect broken_rule(gathering(), "ann", db => db.names.put("ann", "Ann")) is none
  expect broken_rule(gathering(), "bo", db => db.names.put("ann", "Ann")) is not none
  expect broken_rule(gathering(), "bo", Role.staff.rank(), db => db.names.put("ann", "Ann")) is none
}

test "only a player offers another game" {
  expect broken_rule(building(), "bo", db => db.rematches.put("1", "FGH")) is none
  expect broken_rule(building(), "mal", db => db.rematches.put("1", "FGH")) is not none
}
