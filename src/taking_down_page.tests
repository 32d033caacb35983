import test_tabs { BrowserTab, css }
import server/scenarios { wait }
import ./friends { dealt, letters_in, weak_start }
import ./main { play }

with scenarios, test_tabs

test "the page shows the bridge as it stands, and the fallen words apart, even after the game" {
  play(() => {
    friends = weak_start(["ann", "bo", "cy"])
    (first, weak) = (friends.board().bridge[0].text, friends.board().bridge[1].text)
    tab = friends.tab(0)
    expect tab.texts(css(".figures dd")) == ["9 of 18", "36", "1 letter", "3"]
    expect not tab.is_visible("Fallen words")

    friends.take_down()
    wait(1s)
    expect tab.texts(css(".figures dt"))[2] == "Fallen"
    expect tab.texts(css(".figures dd")) == ["5 of 18", "36", "4", "None yet", "15"]
    expect letters_in(tab, ".bridge-ant") == first and tab.count(css(".joint")) == 0
    expect letters_in(tab, ".word-list .tiles span") == first
    expect tab.texts(css(".lines p")).last()
      == "cy had {weak} taken down, and its ants fell into the water."
    expect friends.players[0].open_tab("/").texts(css(".games .words")) == [first]

    for cost in [5, 4, 4] { friends.build(overlap: 3, cost) }
    wait(1s)
    expect tab.texts(css(".figures dd")) == ["18 of 18", "23", "4", "3 letters", "9"]
    expect tab.is_visible("9 ants got across!") and tab.is_visible("4 ants fell into the water.")
    expect letters_in(tab, ".fallen-list .tiles span") == weak
    expect tab.texts(css(".fallen-list small")) == ["bo paid 4 ants"]
  })
}

test "fallen ants are left out of how many would cross" {
  play(() => {
    friends = dealt(["ann", "bo"], hand_size: 12)
    for (overlap, cost) in [(0, 5), (1, 3)] { friends.build(overlap, cost) }
    friends.take_down()
    for cost in [3, 7] { friends.build(overlap: 2, cost) }
    tab = friends.tab(0)
    expect tab.texts(css(".figures dd")) == ["15 of 18", "6", "3", "2 letters", "3"]
    tab.type("Your word", friends.word(overlap: 2, cost: 4))
    expect tab.is_visible("Spans the gap, and 2 would cross")
  })
}

// The weakest joint and how many could cross, now and then afterwards.
fn compared(tab: BrowserTab) -> List<Text> { tab.texts(css(".comparison dd")) }

test "the proposer, beforehand, and the voters see what a take-down would do" {
  play(() => {
    friends = weak_start(["ann", "bo", "cy"])
    word = friends.board().bridge[1].text
    (ann, bo, cy) = (friends.tab(0), friends.tab(1), friends.tab(2))
    loss = "4 ants would fall into the water, for good."
    figures: List<Text> = ["1 letter", "3", "None yet", "15"]
    cy.click("Take down the last word")
    expect cy.is_visible("Take down {word}?") and cy.is_visible(loss) and compared(cy) == figures
    cy.click("Cancel")
    expect friends.board().proposal is none

    cy.click("Take down the last word")
    cy.click("Propose taking it down")
    wait(1s)
    expect cy.is_visible("Your friends are voting on taking down {word}")
    expect not cy.is_visible("Take it down") and cy.count(css("dialog")) == 0
    for tab in [ann, bo] {
      expect tab.is_visible("cy proposes taking down {word}") and not tab.is_visible("Approve")
      expect tab.is_visible(loss) and compared(tab) == figures
    }

    ann.click("Take it down")
    wait(2s)
    expect cy.texts(css(".tally span"))
      == ["It needs 2 approvals.", "ann approves the take-down", "bo is deciding"]
    expect cy.texts(css(".figures dd")) == ["9 of 18", "36", "1 letter", "3"]
    expect cy.count(css(".bridge-ant")) == 9 and cy.count(css(".bridge-ant.draft")) == 0
    expect cy.is_visible("Begin with the end of {word}. Those letters are free.")

    bo.click("Take it down")
    wait(2s)
    expect cy.is_visible("Your turn") and cy.count(css(".bridge-ant")) == 5
    expect cy.is_disabled("Take down the last word")
      and cy.is_visible("Only one word can come down in a turn.")
  })
}

test "a take-down that would let fewer cross says so" {
  play(() => {
    friends = dealt(["ann", "bo"])
    for (overlap, cost) in [(0, 5), (3, 2), (2, 7)] { friends.build(overlap, cost) }
    friends.propose_take_down(1)
    expect compared(friends.tab(0)) == ["2 letters", "6", "3 letters", "5"]
  })
}

test "a take-down is taken back, with a warning the second time, or rejected" {
  play(() => {
    friends = weak_start(["ann", "bo", "cy"])
    (word, cy) = (friends.board().bridge[1].text, friends.tab(2))
    for is_second in [false, true] {
      friends.propose_take_down(2)
      wait(2s)
      expect cy.is_visible("If you take this proposal back too, your turn ends.") == is_second
      cy.click("Take back the proposal")
    }

    friends.propose_take_down(0)
    wait(2s)
    cy.click("Keep it")
    friends.propose_take_down(1)
    friends.call_off(0)
    wait(2s)
    expect cy.texts(css(".lines p"))[2..] == [
      "cy took back the proposal to take down {word}.",
      "cy took back the proposal to take down {word}.",
      "ann proposed taking down {word}, but the group kept it.",
      "bo proposed taking down {word}, but the game was called off.",
    ]
    expect cy.count(css(".bridge-ant")) == 9 and not cy.is_visible("Fallen words")
  })
}

fn expect_refusal(tab: BrowserTab, reason: Str) {
  wait(2s)
  expect tab.texts(css(".take-down small")) == [reason]
  expect tab.count(css(".take-down button:enabled")) == 0
}

test "the page says why a word can't be taken down" {
  play(() => {
    friends = dealt(["ann", "bo"], hand_size: 12)
    ann = friends.tab(0)
    expect_refusal(ann, "The bridge is empty, so there's no word to take down.")
    friends.build(overlap: 0, cost: 5)
    expect_refusal(ann, "You can only propose a take-down on your turn.")
    word = friends.word(overlap: 1, cost: 6)
    friends.propose(1, word)
    expect_refusal(ann, "You can't propose a take-down while a vote is open.")
    friends.approve()
    expect_refusal(
      ann,
      "Without {word}, the gap would take 13 more ants. You hold 13 between you, so none would be left to cross.",
    )
    friends.set_away(0, true)
    expect_refusal(ann, "You can't propose a take-down while you're away.")
    friends.call_off(0)
    expect_refusal(ann, "The game is over, so no word can be taken down.")
  })
}

test "how to play explains taking a word down" {
  play(() => {
    tab = dealt(["ann", "bo"]).tab(0)
    tab.click("How to play")
    expect tab.has_text(css(".rules"), "its ants fall into the water for good")
  })
}
