// What the talk says of a swap, and to whom.
import test_tabs { BrowserTab, css, open_tab }
import server/backend { fake_user }
import server/saved_state { fake_tx }
import server/scenarios { kill, start, wait }
import ../share/letters
import ./account { sign_in_by_form }
import ./friends { dealt }
import ./main { play }
import ./nest { Nest, stacked }
import ./rules/samples { building, change_time, give_hand }
import ./state { State }
import ./swapping { Swap }
import ./talk { Trade }

with scenarios, test_tabs

fn after_bos_swap(hand: Str, picked: Str, nest: Nest) -> State {
  var db = State {}, tx = fake_tx("bo", change_time)
  db.games.insert("1", building())
  give_hand(edit db, "bo", hand)
  Swap { id: "1", step: 0, leaving: picked.bytes, nest }.save(fake_user("bo"), edit db, edit tx)
  db
}

fn talk_in(tab: BrowserTab) -> List<Text> {
  wait(1s)
  tab.texts(css(".lines p"))
}

test "a swap's line has a letter for every ant, in alphabetical order" {
  (hand, picked, nest, given_up, drawn) = each(
    ("AEIOUBCDLNRSTTQ", "Q", stacked("E", ""), "Q", "E"),
    ("EIOUBCDLNRSTXQZ", "ZQX", stacked("EA", "T"), "QXZ", "AET"),
    ("AEEIUUBCDLNRSTT", "UU", stacked("OA", ""), "UU", "AO"),
    ("AEEIUUBCDLNRSTT", "UU", stacked("AA", ""), "UU", "AA"),
  )

  db = after_bos_swap(hand, picked, nest)
  expect talk.lines(fake_user("bo"), db, "1").map(line => line.trade)
    == [some(Trade { line: 0, given_up: given_up.bytes, drawn: drawn.bytes })]
}

test "a player reads which ant they swapped, and a friend only reads how many" {
  play(() => {
    friends = dealt(["ann", "bo"])
    (ann, bo, gone) = (friends.tab(0), friends.tab(1), friends.board().hand[14..])
    drawn = friends.swap(0, gone)
    expect talk_in(ann) == ["ann swapped {gone} for {drawn}."]
    expect talk_in(bo) == ["ann swapped 1 ant."]
    board = friends.board()
    expect board.hand.size == 15 and board.swaps_left == 1 and board.turn == 1

    // A hand's six vowels always have a pair among them.
    hand = friends.board(1).hand
    twin =
      Char(hand.bytes.first_where(ant => letters.count_of(hand, ant) > 1) else panic("no pair"))
    pair = friends.swap(1, "{twin}{twin}")
    friends.call_off(0)
    expect talk_in(ann) == ["ann swapped {gone} for {drawn}.", "bo swapped 2 ants."]
    expect talk_in(bo)
      == ["ann swapped 1 ant.", "bo swapped {twin} and {twin} for {pair[..1]} and {pair[1..]}."]
  })
}

test "three ants are listed in order, however they were picked" {
  play(() => {
    friends = dealt(["ann", "bo"])
    hand = friends.board().hand
    (first, middle, last) = (hand[..1], hand[7..8], hand[14..])
    drawn = friends.swap(0, "{last}{first}{middle}")
    expect talk_in(friends.tab(0)) == [
      "ann swapped {first}, {middle} and {last} for {drawn[..1]}, {drawn[1..2]} and {drawn[2..]}.",
    ]
  })
}

test "a swap's line keeps its place and letters when its new ant is swapped again" {
  play(() => {
    friends = dealt(["ann", "bo"])
    first = friends.board().hand[..1]
    expect friends.swap(0, "?") fails _
    second = friends.swap(0, first)
    friends.players[1].send(Server.talk.say(friends.id, "Any luck?"))
    friends.pass(1)
    third = friends.swap(0, second)
    ann = friends.tab(0)
    lines = [
      "ann swapped {first} for {second}.",
      "bo: Any luck?",
      "bo passed.",
      "ann swapped {second} for {third}.",
    ]
    expect talk_in(ann) == lines

    friends.pass(1)
    expect friends.swap(0, third) fails e and e.message == "You have no swaps left."
    expect talk_in(ann) == lines[..] + ["bo passed."]
  })
}

test "a swap's line is the same after its new ant falls, a restart, the end, and on another device" {
  play(() => {
    friends = dealt(["ann", "bo"])
    gone = friends.board().hand[..1]
    drawn = friends.swap(0, gone)
    friends.pass(1)
    others = letters.without(friends.board().hand, drawn).utf8_lossy()
    friends.propose(0, "{drawn}{others[..3]}")
    friends.approve()
    friends.take_down()
    kill()
    start([])
    friends.call_off(0)

    tab = open_tab("/games/{friends.id}", browser: "laptop")
    sign_in_by_form(tab, "ann", "a-password")
    lines = talk_in(tab)
    expect lines.size == 4 and lines[0] == "ann swapped {gone} for {drawn}."
  })
}

test "a swap's line goes with the rest of the old talk, and its letters never move to another" {
  var db = after_bos_swap("AEIOUBCDLNRSTTQ", "Q", stacked("E", ""))
  for later in 1..=450 {
    talk.record(edit db, "1", "bo", :swapped(1))
    named = talk.lines(fake_user("bo"), db, "1").filter(line => line.trade is not none)
    expect named.map(line => line.number) == if later < 200 { [0] } else { [] }
  }
}
