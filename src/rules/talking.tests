import ../state { TalkEntry }
import ./samples { broken_rule, broken_rule_from, building }

// The talk's only line, which has the number 0, says that Bo has swapped.
fn broken_after_a_line(make_edit: fn(edit State)) -> Text? {
  var before = State {}
  before.games.insert("1", building())
  before.talk.insert(("1", 0), TalkEntry { player_id: "bo", event: :swapped(3) })
  broken_rule_from(before, "bo", 0, make_edit)
}

test "only players talk, each in their own name" {
  (actor, speaker) = (each("ann", "mal"), each("ann", "bo", "mal"))
  entry = TalkEntry { player_id: speaker, event: :said("Hello") }
  broken = broken_rule(building(), actor, db => db.talk.put(("1", 0), entry))
  expect (broken is none) == (actor == "ann" and speaker == "ann")
}

test "a line of the talk is never rewritten" {
  entry = TalkEntry { player_id: "bo", event: :passed }
  expect broken_after_a_line(db => db.talk.put(("1", 0), entry))
    == "a line of the talk is never rewritten"
}

test "a new line comes after all the others" {
  entry = TalkEntry { player_id: "bo", event: :passed }
  expect broken_after_a_line(db => db.talk.put(("1", 1), entry)) is none
  expect broken_after_a_line(db => db.talk.put(("1", -1), entry))
    == "a new line comes after all the others"
}

test "a line is only dropped for the 200th after it" {
  number = each(1, 199, 200)
  broken = broken_after_a_line(db => {
    db.talk.put(("1", number), TalkEntry { player_id: "bo", event: :passed })
    db.talk.remove(("1", 0))
  })

  expect broken
    == if number == 200 { none } else { "a line is only dropped for the 200th after it" }
}
