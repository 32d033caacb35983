import test_tabs { css }
import server/scenarios { wait }
import ./account { joined }
import ./friends { dealt }
import ./main { play }

test "friends see each other's messages among the moves" with scenarios, test_tabs {
  play(() => {
    friends = dealt(["ann", "bo"])
    (ann, bo, word) = (friends.tab(0), friends.tab(1), friends.word(overlap: 0, cost: 4))
    friends.propose(0, word)
    bo.type("Message", "Is that a word?")
    wait(1s)
    bo.click("Send")
    friends.vote(1, :reject)
    friends.pass(1)
    friends.build(overlap: 0, cost: 4)
    wait(1s)
    expect ann.texts(css(".lines p")) == [
      "bo: Is that a word?",
      "{word} was rejected, and its ants went back to ann.",
      "bo passed.",
      "ann added {word} to the bridge.",
    ]
  })
}

test "a stranger can't listen or speak" with scenarios {
  play(() => {
    (id, stranger) = (dealt(["ann", "bo"]).id, joined("mal"))
    expect stranger.send(Server.talk.lines(id)) fails e and e.kind is :not_found
    expect stranger.send(Server.talk.say(id, "Hello")) fails e and e.kind is :not_found
  })
}

test "each game keeps its own newest 200 lines" {
  var db = State {}
  record(edit db, "quiet", "bo", :passed)
  for number in 1..=203 { record(edit db, "busy", "ann", :said("{number}")) }
  kept = db.talk.all().under("busy").values()
  expect kept.size == 200 and kept[0].event == :said("4") and db.talk.count_under("quiet") == 1
}
