// What the page shows once a game is over.
import test_tabs { css }
import server/scenarios { wait }
import ./friends { dealt, gathered }
import ./main { play }

with scenarios, test_tabs

test "the ending shows when the weakest joint held ants back" {
  play(() => {
    friends = dealt(["ann", "bo"], gap: 11)
    for (overlap, cost) in [(0, 5), (2, 3), (4, 3)] { friends.build(overlap, cost) }
    tab = friends.tab(0)
    expect tab.is_visible("6 ants got across!") and not tab.is_visible("Your word")
    expect tab.texts(css(".limits dd")) == ["2 × 3 = 6", "19"]
    expect tab.texts(css(".deciding dd")) == ["2 × 3 = 6"]
      and tab.has_text(css(".ending"), "13 stayed behind")
    expect tab.count(css(".crossing-ant")) == 6 and tab.count(css(".waiting-ant")) == 13
  })
}

test "the ending shows when there were too few ants left, or none" {
  (last_cost, title, figures) = each(
    (7, "1 ant got across!", ["15 of 10", "1", "3 letters", "1"]),
    (8, "A fine bridge, and nobody left to cross it", ["16 of 10", "0", "3 letters", "0"]),
  )
  play(() => {
    friends = dealt(["ann", "bo"], gap: 10, hand_size: 8)
    friends.build(overlap: 0, cost: 8)
    friends.build(overlap: 3, cost: last_cost)
    tab = friends.tab(1)
    expect tab.has_text(css(".ending"), "could have carried {last_cost + 1} more")
    expect tab.is_visible(title)
      and tab.texts(css(".figures dd")) == figures.map(figure => Text(figure))
  })
}

test "a player with no ants still votes, and the ending shows a perfect fit" {
  play(() => {
    friends = dealt(["Ann", "Bo"], gap: 10, hand_size: 8)
    friends.build(overlap: 0, cost: 8)
    ann = friends.tab(0)
    expect ann.is_visible("You've played all of your ants. You still have a vote.")
    friends.propose(1, friends.word(overlap: 2, cost: 2))
    wait(2s)
    ann.click("Approve")
    expect ann.is_visible("6 ants got across!")
    expect ann.is_visible(
      "A perfect fit: the bridge was just strong enough for every ant that you had left."
    )
    expect ann.texts(css(".deciding dd")) == ["2 × 3 = 6", "6"]
  })
}

test "however a game ends, any count of the ants in hand is the real one" {
  play(() => {
    (friends, progress) = (gathered(["ann", "bo"]), each(0..4))
    if progress >= 1 { friends.deal() }
    if progress >= 2 { friends.build(overlap: 0, cost: 9) }
    if progress == 3 { friends.build(overlap: 2, cost: 9) } else { friends.call_off(0) }

    (tab, held) = (friends.tab(1), friends.board(0).hand.size + friends.board(1).hand.size)
    if tab.texts(css(".figures dt")).find("Ants in hand") is some(position) {
      expect tab.texts(css(".figures dd"))[position] == "{held}"
    } else {
      expect friends.board().stage is :called_off
    }
  })
}
