// The picture of the gap: what it hides, and where it scrolls to on a phone.
import test_tabs { BrowserTab, css, open_tab }
import server/scenarios { wait }
import ./friends { dealt }
import ./main { play }
import ./talk

with scenarios, test_tabs

fn on_phone(tab: BrowserTab) -> BrowserTab {
  tab.resize(390, 800)
  tab.set_reduced_motion(true)
  tab
}

// Checks that the last `count` letters can be read, and that the page doesn't scroll sideways.
fn expect_end_in_view(tab: BrowserTab, count: Int) {
  wait(2s)
  frame = tab.bounding_box(css(".scene-frame"))
  expect frame.x >= 0.0 and frame.x + frame.width <= 390.0
  expect not tab.overflows_horizontally(css("html"))

  // A letter's type is 21 on a belly that's 32 high, and only a shared one has a ring as well.
  bellies = tab.bounding_boxes(css(".bridge-ant:not(.shared) .belly"))
  expect bellies.all(belly => belly.height * 21.0 / 32.0 >= 11.0)

  letters = tab.bounding_boxes(css(".bridge-ant .letter"))
  for letter in letters[letters.size - count..] {
    expect frame.x <= letter.x and letter.x + letter.width <= frame.x + frame.width
  }
}

// Checks that `count` ants have crossed, and that they and the last letter are on the screen.
fn expect_crossing_in_view(tab: BrowserTab, count: Int) {
  expect_end_in_view(tab, 1)
  frame = tab.bounding_box(css(".scene-frame"))
  ants = tab.bounding_boxes(css(".crossing-ant"))
  expect ants.size == count
  for ant in ants {
    expect frame.x <= ant.x and ant.x + ant.width <= frame.x + frame.width
    expect 0.0 <= ant.y and ant.y + ant.height <= 800.0
  }
}

test "the ants that crossed hide none of the letters beyond the gap" {
  play(() => {
    friends = dealt(["ann", "bo", "cy"], gap: 40, hand_size: 20)
    friends.build(overlap: 0, cost: 8)
    for cost in [8, 8, 7, 6, 8] { friends.build(overlap: 3, cost) }
    tab = friends.tab(0)
    tab.resize(1200, 900)
    tab.set_reduced_motion(true)  // so that they're at rest
    expect tab.is_visible("9 ants got across!")

    (bridge, crowd) =
      (tab.bounding_boxes(css(".bridge-ant")), tab.bounding_boxes(css(".crossing-ant")))
    expect bridge.size == 45 and crowd.size == 9
    expect bridge.count(letter => crowd.any(ant => ant.overlaps(letter))) == 0

    // Making room by shrinking the letters would leave them too small to read.
    picture = tab.bounding_box(css(".picture .scene"))
    expect bridge[40..].all(letter => {
      letter.width >= 20.0 and letter.x + letter.width <= picture.x + picture.width
    })
  })
}

test "both banks reach the picture's edges, even after the longest overshoot" {
  play(() => {
    friends = dealt(["ann", "bo"], gap: 10, hand_size: 20)
    for (overlap, cost) in [(0, 9), (1, 19)] { friends.build(overlap, cost) }
    tab = friends.tab(0)
    (picture, banks) = (tab.bounding_box(css(".picture .scene")), tab.bounding_boxes(css(".earth")))
    expect banks[0].x <= picture.x and banks[1].x + banks[1].width >= picture.x + picture.width
  })
}

test "on a phone, the end of a wide bridge can be read, before and after a take-down" {
  play(() => {
    friends = dealt(["ann", "bo", "cy"], gap: 40, hand_size: 20)
    tab = on_phone(friends.tab(0))
    for (overlap, cost) in [(0, 8), (2, 8), (2, 8), (2, 7)] {
      friends.build(overlap, cost)
      expect_end_in_view(tab, cost)
    }

    tab.reload()
    expect_end_in_view(tab, 7)
    friends.take_down()
    expect_end_in_view(tab, 8)
    expect tab.count(css(".bridge-ant")) == 24
  })
}

test "a finished picture rests on the ants that crossed, whenever the page was opened" {
  play(() => {
    friends = dealt(["ann", "bo", "cy"], gap: 40, hand_size: 20)
    for overlap in [0, 3, 3, 3] { friends.build(overlap, cost: 8) }
    friends.propose(1, friends.word(overlap: 3, cost: 8))
    friends.vote(2, :approve)
    voter = on_phone(friends.tab(0))
    expect_end_in_view(voter, 8)
    voter.click("Approve")
    expect_crossing_in_view(voter, 9)

    latecomer = on_phone(friends.tab(2))
    expect_crossing_in_view(latecomer, 9)
    latecomer.visit("/")
    expect_crossing_in_view(latecomer, 9)
  })
}

test "a picture that was scrolled by hand stays there until the next move" {
  play(() => {
    friends = dealt(["ann", "bo", "cy"], gap: 40, hand_size: 20)
    for (overlap, cost) in [(0, 12), (2, 12)] { friends.build(overlap, cost) }
    tab = on_phone(friends.tab(0))
    expect_end_in_view(tab, 12)
    tab.scroll_by(css(".scene-frame"), -2000.0, 0.0)
    friends.players[1].send(Server.talk.say(friends.id, "Hello"))
    tab.resize(390, 500)
    wait(2s)
    expect tab.bounding_box(css(".picture .scene")).x == tab.bounding_box(css(".scene-frame")).x
    friends.pass(2)
    expect_end_in_view(tab, 12)

    friends.propose(0, friends.word(overlap: 2, cost: 8))
    expect_end_in_view(tab, 10)
  })
}

test "the letters can be read whatever the gap and overshoot, on the first screen too" {
  gap = each(10, 18, 29, 40)
  play(() => {
    friends = dealt(["ann", "bo", "cy"], gap, hand_size: 20)
    tab = on_phone(friends.tab(0))
    first = min(gap - 1, 20)
    friends.build(overlap: 0, cost: first)
    if gap - 1 > first { friends.build(overlap: 1, cost: gap - 1 - first) }
    expect_end_in_view(tab, 9)
    friends.build(overlap: 1, cost: 19)
    expect_end_in_view(tab, 15)
    expect_crossing_in_view(tab, min(3, 42 - gap))
    tab.visit("/")
    expect tab.count(css(".best .bridge-ant")) == gap + 18
    expect_end_in_view(tab, 15)
  })
}

test "a visitor's phone shows the example's letters" {
  play(() => expect_end_in_view(on_phone(open_tab("/")), 7))
}
