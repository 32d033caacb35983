import test_tabs { css }
import server/scenarios { wait }
import ./account { joined }
import ./friends { dealt }
import ./main { play }

test "friends see each other's messages among the moves" with scenarios, test_tabs {
  play(() => {
    friends = dealt(["ann", "bo"])
    (ann, bo, word) = (friends.tab(0), friends.tab(1), friends.word(overlap: 0, cost: 4))
    friends.propose(0, word)
    bo.type("Message", "Is that a word?")
    wait(1s)
    bo.click("Send")
    friends.vote(1, :reject)
    friends.pass(1)
    friends.build(overlap: 0, cost: 4)
    wait(1s)
    expect ann.texts(css(".lines p")) == [
      "bo: Is that a word?",
      "{word} was rejected, and its ants went back to ann.",
      "bo passed.",
      "ann added {word} to the bridge.",
    ]
  })
}

test "stepping away twice leaves one line, and a word that's called off leaves none"
    with scenarios, test_tabs {
  play(() => {
    friends = dealt(["Ann", "Bo", "Cy"])
    word = friends.word(overlap: 0, cost: 4)
    friends.propose(0, word)
    friends.take_back(0)
    for is_away in [true, true, false] { friends.set_away(1, is_away) }
    friends.propose(0, friends.word(overlap: 0, cost: 5))
    friends.call_off(0)
    expect friends.tab(2).texts(css(".lines p"))
      == ["Ann took back {word}.", "Bo is away.", "Bo is back."]
  })
}

test "a message has up to 200 characters, and isn't blank" with scenarios, test_tabs {
  play(() => {
    friends = dealt(["Ann", "Bo"])
    (ann, longest) = (friends.tab(0), "é".repeat(200))
    ann.type("Message", longest)
    ann.click("Send")
    ann.type("Message", each("é".repeat(201), "   "))
    ann.click("Send")
    expect ann.is_visible("Write a message of up to 200 characters.")
    expect friends.tab(1).texts(css(".lines p")) == ["Ann: {longest}"]
  })
}

test "a stranger can't listen or speak" with scenarios {
  play(() => {
    (id, stranger) = (dealt(["ann", "bo"]).id, joined("mal"))
    expect stranger.send(Server.talk.lines(id)) fails e and e.kind is :not_found
    expect stranger.send(Server.talk.say(id, "Hello")) fails e and e.kind is :not_found
  })
}

test "each game keeps its own newest 200 lines" {
  var db = State {}
  record(edit db, "quiet", "bo", :passed)
  for number in 1..=203 { record(edit db, "busy", "ann", :said("{number}")) }
  kept = db.talk.all().under("busy").values()
  expect kept.size == 200 and kept[0].event == :said("4") and db.talk.count_under("quiet") == 1
}
