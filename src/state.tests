import ./rules/samples { broken_rule, building, gathering }

test "only staff can set someone else's name" {
  expect broken_rule(gathering(), "ann", db => db.names.put("ann", "Ann")) is none
  expect broken_rule(gathering(), "bo", db => db.names.put("ann", "Ann")) is not none
  expect broken_rule(gathering(), "bo", Role.staff.rank(), db => db.names.put("ann", "Ann")) is none
}

test "only players talk, each in their own name" {
  (actor, speaker) = (each("ann", "mal"), each("ann", "bo", "mal"))
  entry = TalkEntry { player_id: speaker, event: :said("Hello") }
  broken = broken_rule(building(), actor, db => db.talk.put(("1", 0), entry))
  expect (broken is none) == (actor == "ann" and speaker == "ann")
}

test "only a player offers another game" {
  expect broken_rule(building(), "bo", db => db.rematches.put("1", "FGH")) is none
  expect broken_rule(building(), "mal", db => db.rematches.put("1", "FGH")) is not none
}
