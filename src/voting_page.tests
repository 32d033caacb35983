import test_tabs { css }
import server/scenarios { wait }
import ./friends { dealt, letters_in }
import ./main { play }

with scenarios, test_tabs

test "two friends approve a word, and everyone watches the votes come in" {
  play(() => {
    friends = dealt(["ann", "bo", "cy"])
    word = friends.word(overlap: 0, cost: 4)
    friends.propose(0, word)
    (ann, bo, cy) = (friends.tab(0), friends.tab(1), friends.tab(2))
    expect bo.is_visible("ann proposes {word}") and not ann.is_visible("Approve")
    bo.click("Approve")
    wait(2s)
    expect ann.texts(css(".tally span"))
      == ["It needs 2 approvals.", "bo approves", "cy is deciding"]
    cy.click("Approve")
    wait(1s)
    expect bo.is_visible("Your turn") and letters_in(bo, ".word-list .tiles span") == word
  })
}

test "the ants come home when a word is taken back or rejected" {
  play(() => {
    friends = dealt(["ann", "bo"])
    word = friends.word(overlap: 0, cost: 4)
    friends.propose(0, word)
    ann = friends.tab(0)
    expect ann.count(css(".hand button")) == 11
    ann.click("Take it back")
    expect ann.count(css(".hand button")) == 15 and ann.is_visible("Your turn")

    friends.propose(0, word)
    friends.tab(1).click("Reject")
    wait(1s)
    expect ann.count(css(".hand button")) == 15 and ann.count(css(".bridge-ant")) == 0
    expect ann.is_visible("bo is thinking")
  })
}

test "an author is warned before the take-back that ends their turn" {
  play(() => {
    friends = dealt(["ann", "bo", "cy"])
    (ann, bo, hand) = (friends.tab(0), friends.tab(1), friends.board().hand)
    warning = "If you take this word back too, your turn ends."
    for is_second in [false, true] {
      ann.type("Your word", hand[..4])
      ann.click("Propose")
      wait(2s)
      expect ann.is_visible(warning) == is_second and not bo.is_visible(warning)
      ann.click("Take it back")
    }

    expect ann.is_visible("bo is thinking") and letters_in(ann, ".hand button") == hand
    friends.propose(1, friends.word(overlap: 0, cost: 4))
    wait(2s)
    expect bo.is_visible("Take it back") and not bo.is_visible(warning)
  })
}

test "during a vote, the next word is planned from the end of the proposed one" {
  play(() => {
    friends = dealt(["ann", "bo"])
    word = friends.word(overlap: 0, cost: 5)
    friends.propose(0, word)
    bo = friends.tab(1)
    expect bo.is_visible("Begin with the end of {word}. Those letters are free.")
    bo.type("Your word", "{word[2..]}{friends.board(1).hand[13..]}")
    expect bo.texts(css(".composer .badge")) == ["Costs 2 ants", "Its joint carries 9", "11 to go"]
    expect bo.is_disabled("Propose")
    bo.click("Approve")
    expect bo.is_enabled("Propose")
  })
}

test "a ballot marks the shared letters, and asks for a majority and not for everyone" {
  play(() => {
    friends = dealt(["ann", "bo", "cy", "di"])
    friends.build(overlap: 0, cost: 5)
    word = friends.word(overlap: 2, cost: 3)
    friends.propose(1, word)
    tab = friends.tab(3)
    expect letters_in(tab, ".tiles.large .shared") == word[..2]
    expect tab.is_visible("It needs 2 approvals.")
  })
}
