import test_tabs { BrowserTab, css }
import server/scenarios { wait }
import ./friends { dealt, weak_start }
import ./main { play }

with scenarios, test_tabs

fn letters_in(tab: BrowserTab, selector: Str) -> Text { tab.texts(css(selector)).join("") }

test "the page shows the bridge as it stands, and the fallen words apart, even after the game" {
  play(() => {
    friends = weak_start(["ann", "bo", "cy"])
    (first, weak) = (friends.board().bridge[0].text, friends.board().bridge[1].text)
    tab = friends.tab(0)
    expect tab.texts(css(".figures dd")) == ["9 of 18", "36", "1 letter", "3"]
    expect not tab.is_visible("Fallen words")

    friends.take_down()
    wait(1s)
    expect tab.texts(css(".figures dt"))[2] == "Fallen"
    expect tab.texts(css(".figures dd")) == ["5 of 18", "36", "4", "None yet", "15"]
    expect letters_in(tab, ".bridge-ant") == first and tab.count(css(".joint")) == 0
    expect letters_in(tab, ".word-list .tiles span") == first
    expect tab.texts(css(".lines p")).last()
      == "cy had {weak} taken down, and its ants fell into the water."
    expect friends.players[0].open_tab("/").texts(css(".games .words")) == [first]

    for cost in [5, 4, 4] { friends.build(overlap: 3, cost) }
    wait(1s)
    expect tab.texts(css(".figures dd")) == ["18 of 18", "23", "4", "3 letters", "9"]
    expect tab.is_visible("9 ants got across!") and tab.is_visible("4 ants fell into the water.")
    expect letters_in(tab, ".fallen-list .tiles span") == weak
    expect tab.texts(css(".fallen-list small")) == ["bo paid 4 ants"]
  })
}

test "fallen ants are left out of how many would cross" {
  play(() => {
    friends = dealt(["ann", "bo"], hand_size: 12)
    for (overlap, cost) in [(0, 5), (1, 3)] { friends.build(overlap, cost) }
    friends.take_down()
    for cost in [3, 7] { friends.build(overlap: 2, cost) }
    tab = friends.tab(0)
    expect tab.texts(css(".figures dd")) == ["15 of 18", "6", "3", "2 letters", "3"]
    tab.type("Your word", friends.word(overlap: 2, cost: 4))
    expect tab.is_visible("Spans the gap, and 2 would cross")
  })
}
