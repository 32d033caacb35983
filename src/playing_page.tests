import test_tabs { css }
import server/scenarios { wait }
import ./friends { dealt, letters_in }
import ./main { play }

with scenarios, test_tabs

test "a player spells a word by tapping their own ants" {
  play(() => {
    friends = dealt(["ann", "bo"])
    (ann, bo, hand) = (friends.tab(0), friends.tab(1), friends.board(0).hand)
    expect letters_in(ann, ".hand button") == hand
    expect letters_in(bo, ".hand button") == friends.board(1).hand

    for position in 1..=4 { ann.click(css(".hand button:nth-child({position})")) }
    ann.click("Remove the last letter")
    expect ann.value("Your word") == hand[..3]
    expect letters_in(ann, ".hand button:disabled") == hand[..3]
    expect letters_in(ann, ".bridge-ant.draft") == hand[..3] and bo.count(css(".bridge-ant")) == 0

    ann.click("Propose")
    wait(1s)
    expect letters_in(ann, ".hand button") == hand[3..] and ann.value("Your word") == ""
    expect letters_in(bo, ".bridge-ant.draft") == hand[..3]
  })
}

test "the figures, the picture and the list all follow the bridge" {
  play(() => {
    friends = dealt(["ann", "bo"], gap: 17)
    tab = friends.tab(1)
    expect tab.texts(css(".figures dd")) == ["0 of 17", "30", "None yet", "13"]
    for (overlap, cost) in [(0, 5), (2, 4), (3, 1)] { friends.build(overlap, cost) }
    wait(1s)

    expect tab.texts(css(".figures dd")) == ["10 of 17", "20", "2 letters", "6"]
    expect tab.texts(css(".players small")) == ["host · 9 ants", "you · 11 ants"]
    expect tab.texts(css(".players .current strong")) == ["bo"]
    expect tab.texts(css(".word-list small"))
      == ["ann paid 5 ants", "bo paid 4 ants · carries 6", "ann paid 1 ant · carries 9"]
    expect tab.count(css(".bridge-ant.seat-0")) == 6 and tab.count(css(".bridge-ant.seat-1")) == 4
    expect tab.count(css(".vacancy")) == 7 and tab.count(css(".waiting-ant")) == 20
  })
}

test "a short first word limits how many can still cross" {
  play(() => {
    friends = dealt(["ann", "bo", "cy"])
    friends.build(overlap: 0, cost: 3)
    expect friends.tab(1).texts(css(".figures dd")) == ["3 of 18", "42", "None yet", "9"]
  })
}

test "a word's cost and strength are shown as it's typed" {
  play(() => {
    friends = dealt(["ann", "bo"], gap: 13, hand_size: 11)
    for (overlap, cost) in [(0, 4), (3, 5)] { friends.build(overlap, cost) }
    tab = friends.tab(0)
    tab.type("Your word", friends.word(overlap: 1, cost: 2))
    expect tab.texts(css(".effect .badge"))
      == ["Costs 2 ants", "A new weakest joint, which carries 3", "2 to go"]
    tab.type("Your word", friends.word(overlap: 3, cost: 6))
    expect tab.texts(css(".effect .badge"))
      == ["Costs 6 ants", "Its joint carries 9", "Spans the gap, and 7 would cross"]

    ending = friends.board().bridge[1].text[6..]
    expect tab.texts(css(".starters small"))
      == ["carries 3", "carries 6", "carries 9", "carries 12"]
    tab.click("Begin with {ending}")
    expect tab.value("Your word") == ending and tab.count(css(".hand button:disabled")) == 0
  })
}

test "a word can't be proposed with a flaw, or until it's the player's turn" {
  play(() => {
    friends = dealt(["ann", "bo"])
    (ann, bo) = (friends.tab(0), friends.tab(1))
    ann.type("Your word", "café")
    expect ann.is_visible("Ants only carry the letters A to Z.") and ann.is_disabled("Propose")
    bo.type("Your word", friends.board(1).hand[..4])
    expect bo.is_visible("ann is thinking")
      and bo.is_disabled("Propose")
      and not bo.is_visible("Pass")
    ann.click("Pass")
    wait(1s)
    expect bo.is_visible("Your turn") and bo.is_enabled("Propose")
  })
}

test "a hidden tab's title says when it's the player's move" {
  play(() => {
    friends = dealt(["ann", "bo"])
    tab = friends.tab(1)
    tab.hide()
    expect tab.title() == "Creek"
    friends.pass(0)
    wait(15s)
    expect tab.title() == "Your move · Creek"
  })
}
