// What a game has to survive: a bad network, a screen that's behind, and a server that stops.
import test_tabs { css }
import server/scenarios { kill, start, wait }
import ../share/letters
import ./friends { dealt }
import ./main { play }
import ./swapping
import ./talk { Trade }

with scenarios

test "a word is proposed and paid for once, whatever the network does" with test_tabs {
  play(() => {
    friends = dealt(["ann", "bo"])
    tab = friends.tab(0)
    tab.type("Your word", friends.word(overlap: 0, cost: 4))
    tab.set_network(each(:lost_request(1), :lost_reply(1), :repeat(5s)))
    tab.click("Propose")
    wait(20s)
    expect tab.is_visible("Your friends are voting") and tab.count(css(".hand button")) == 11
    expect not tab.screen().contains("has moved on")
  })
}

test "an approval that arrives late isn't counted for another word" with test_tabs {
  play(() => {
    friends = dealt(["ann", "bo"])
    friends.propose(0, friends.word(overlap: 0, cost: 4))
    bo = friends.tab(1)
    bo.set_network(:late_request(1500ms))
    bo.click("Approve")
    friends.take_back(0)
    other_word = friends.word(overlap: 0, cost: 9)
    friends.propose(0, other_word)
    wait(5s)
    expect bo.screen().contains("The game has moved on since you saw it.")
    expect bo.is_visible("ann proposes {other_word}") and friends.board().bridge.is_empty()
  })
}

test "a restart in the middle of a vote loses nothing" {
  play(() => {
    friends = dealt(["ann", "bo", "cy"])
    friends.build(overlap: 0, cost: 4)
    friends.propose(1, friends.word(overlap: 2, cost: 3))
    friends.vote(2, :approve)
    boards = [0, 1, 2].map(seat => friends.board(seat))
    kill()
    start([])
    expect [0, 1, 2].map(seat => friends.board(seat)) == boards
    friends.vote(0, :approve)
    expect friends.board().bridge.size == 2
  })
}

test "a swap is made once, even if the server crashes or its disk fails" {
  set_time_limit(3m)
  play(() => {
    friends = dealt(["ann", "bo"])
    ann = friends.players[0].with_header("idempotency-key", "first-swap")
    hand = friends.board().hand
    call = Server.swapping.swap(friends.id, friends.board().step, hand[..2])
    _ = simulate(() => ann.post_call(call))
    ann.send(call)
    board = friends.board()
    expect board.swaps_left == 1 and board.hand.size == 15 and board.turn == 1
    expect friends.players[1].send(Server.talk.lines(friends.id)).size == 1

    drawn = letters.without(board.hand, hand[2..])
    expect friends.players[0].send(Server.talk.lines(friends.id))[0].trade
      == Trade { line: 0, given_up: hand.bytes[..2], drawn }
  })
}
