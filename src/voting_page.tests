import test_tabs { css }
import server/scenarios { wait }
import ./friends { dealt, letters_in }
import ./main { play }

with scenarios, test_tabs

test "two friends approve a word, and everyone watches the votes come in" {
  play(() => {
    friends = dealt(["ann", "bo", "cy"])
    word = friends.word(overlap: 0, cost: 4)
    friends.propose(0, word)
    (ann, bo, cy) = (friends.tab(0), friends.tab(1), friends.tab(2))
    expect bo.is_visible("ann proposes {word}") and not ann.is_visible("Approve")
    bo.click("Approve")
    wait(2s)
    expect ann.texts(css(".tally span"))
      == ["It needs 2 approvals.", "bo approves", "cy is deciding"]
    cy.click("Approve")
    wait(1s)
    expect bo.is_visible("Your turn") and letters_in(bo, ".word-list .tiles span") == word
  })
}

test "the ants come home when a word is taken back or rejected" {
  play(() => {
    friends = dealt(["ann", "bo"])
    word = friends.word(overlap: 0, cost: 4)
    friends.propose(0, word)
    ann = friends.tab(0)
    expect ann.count(css(".hand button")) == 11
    ann.click("Take it back")
    expect ann.count(css(".hand button")) == 15 and ann.is_visible("Your turn")

    friends.propose(0, word)
    friends.tab(1).click("Reject")
    wait(1s)
    expect ann.count(css(".hand button")) == 15 and ann.count(css(".bridge-ant")) == 0
    expect ann.is_visible("bo is thinking")
  })
}

test "an author is warned before the take-back that ends their turn" {
  play(() => {
    friends = dealt(["ann", "bo", "cy"])
    (ann, bo, hand) = (friends.tab(0), friends.tab(1), friends.board().hand)
    warning = "If you take this word back too, your turn ends."
    for is_second in [false, true] {
      ann.type("Your word", hand[..4])
      ann.click("Propose")
      wait(2s)
      expect ann.is_visible(warning) == is_second and not bo.is_visible(warning)
      ann.click("Take it back")
    }

    expect ann.is_visible("bo is thinking") and letters_in(ann, ".hand button") == hand
    friends.propose(1, friends.word(overlap: 0, cost: 4))
    wait(2s)
    expect bo.is_visible("Take it back") and not bo.is_visible(warning)
  })
}

test "the ending shows when the weakest joint held ants back" {
  play(() => {
    friends = dealt(["ann", "bo"], gap: 11)
    for (overlap, cost) in [(0, 5), (2, 3), (4, 3)] { friends.build(overlap, cost) }
    tab = friends.tab(0)
    expect tab.is_visible("6 ants got across!") and not tab.is_visible("Your word")
    expect tab.texts(css(".limits dd")) == ["2 × 3 = 6", "19"]
    expect tab.texts(css(".deciding dd")) == ["2 × 3 = 6"]
      and tab.has_text(css(".ending"), "13 stayed behind")
    expect tab.count(css(".crossing-ant")) == 6 and tab.count(css(".waiting-ant")) == 13
  })
}

test "the ending shows when there were too few ants left, or none" {
  (last_cost, title, figures) = each(
    (7, "1 ant got across!", ["15 of 10", "1", "3 letters", "1"]),
    (8, "A fine bridge, and nobody left to cross it", ["16 of 10", "0", "3 letters", "0"]),
  )
  play(() => {
    friends = dealt(["ann", "bo"], gap: 10, hand_size: 8)
    friends.build(overlap: 0, cost: 8)
    friends.build(overlap: 3, cost: last_cost)
    tab = friends.tab(1)
    expect tab.has_text(css(".ending"), "could have carried {last_cost + 1} more")
    expect tab.is_visible(title)
      and tab.texts(css(".figures dd")) == figures.map(figure => Text(figure))
  })
}

test "a player with no ants still votes, and the ending shows a perfect fit" {
  play(() => {
    friends = dealt(["Ann", "Bo"], gap: 10, hand_size: 8)
    friends.build(overlap: 0, cost: 8)
    ann = friends.tab(0)
    expect ann.is_visible("You've played all of your ants. You still have a vote.")
    friends.propose(1, friends.word(overlap: 2, cost: 2))
    wait(2s)
    ann.click("Approve")
    expect ann.is_visible("6 ants got across!")
    expect ann.is_visible(
      "A perfect fit: the bridge was just strong enough for every ant that you had left."
    )
    expect ann.texts(css(".deciding dd")) == ["2 × 3 = 6", "6"]
  })
}

test "the ants that crossed hide none of the letters beyond the gap" {
  play(() => {
    friends = dealt(["ann", "bo", "cy"], gap: 40, hand_size: 20)
    friends.build(overlap: 0, cost: 8)
    for cost in [8, 8, 7, 6, 8] { friends.build(overlap: 3, cost) }
    tab = friends.tab(0)
    tab.resize(1200, 900)
    tab.set_reduced_motion(true)  // so that they're at rest
    expect tab.is_visible("9 ants got across!")

    (bridge, crowd) =
      (tab.bounding_boxes(css(".bridge-ant")), tab.bounding_boxes(css(".crossing-ant")))
    expect bridge.size == 45 and crowd.size == 9
    expect bridge.count(letter => crowd.any(ant => ant.overlaps(letter))) == 0

    // Making room by shrinking the letters would leave them too small to read.
    picture = tab.bounding_box(css(".picture .scene"))
    expect bridge[40..].all(letter => {
      letter.width >= 20.0 and letter.x + letter.width <= picture.x + picture.width
    })
  })
}

test "both banks reach the picture's edges, even after the longest overshoot" {
  play(() => {
    friends = dealt(["ann", "bo"], gap: 10, hand_size: 20)
    for (overlap, cost) in [(0, 9), (1, 19)] { friends.build(overlap, cost) }
    tab = friends.tab(0)
    (picture, banks) = (tab.bounding_box(css(".picture .scene")), tab.bounding_boxes(css(".earth")))
    expect banks[0].x <= picture.x and banks[1].x + banks[1].width >= picture.x + picture.width
  })
}

test "during a vote, the next word is planned from the end of the proposed one" {
  play(() => {
    friends = dealt(["ann", "bo"])
    word = friends.word(overlap: 0, cost: 5)
    friends.propose(0, word)
    bo = friends.tab(1)
    expect bo.is_visible("Begin with the end of {word}. Those letters are free.")
    bo.type("Your word", "{word[2..]}{friends.board(1).hand[13..]}")
    expect bo.texts(css(".composer .badge")) == ["Costs 2 ants", "Its joint carries 9", "11 to go"]
    expect bo.is_disabled("Propose")
    bo.click("Approve")
    expect bo.is_enabled("Propose")
  })
}

test "a ballot marks the shared letters, and asks for a majority and not for everyone" {
  play(() => {
    friends = dealt(["ann", "bo", "cy", "di"])
    friends.build(overlap: 0, cost: 5)
    word = friends.word(overlap: 2, cost: 3)
    friends.propose(1, word)
    tab = friends.tab(3)
    expect letters_in(tab, ".tiles.large .shared") == word[..2]
    expect tab.is_visible("It needs 2 approvals.")
  })
}
