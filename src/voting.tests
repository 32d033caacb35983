import tasks
import server/scenarios
import ./friends { dealt }
import ./main { play }
import ./moves

with scenarios

test "a word needs more than half of the other players" {
  expect verdict(1, 0, 0) is :approved and verdict(2, 0, 1) is :approved
  expect verdict(1, 0, 1) is :undecided and verdict(1, 1, 1) is :undecided
  expect verdict(1, 1, 0) is :rejected and verdict(0, 1, 1) is :rejected
  expect verdict(0, 0, 0) is :undecided
}

test "an approved word joins the bridge, and costs only its new letters" {
  play(() => {
    friends = dealt(["ann", "bo"])
    friends.build(overlap: 0, cost: 5)
    friends.build(overlap: 3, cost: 2)
    board = friends.board(1)
    expect board.bridge.map(word => (word.text.size, word.overlap, word.author))
      == [(5, 0, 0), (5, 3, 1)]
    expect board.players.map(player => player.ants) == [10, 13] and board.hand.size == 13
  })
}

test "a rejected word returns its ants, and the turn moves on" {
  play(() => {
    friends = dealt(["ann", "bo", "cy"])
    hand = friends.board().hand
    friends.propose(0, hand[..5])
    friends.vote(1, :approve)
    friends.vote(2, :reject)
    board = friends.board()
    expect board.hand == hand and board.players[0].ants == 15
    expect board.bridge.is_empty() and board.turn == 1
  })
}

test "an author has no vote, and nobody has two" {
  play(() => {
    friends = dealt(["ann", "bo", "cy"])
    expect friends.vote(1, :approve) fails e and e.message == "No word is waiting for a vote."
    friends.propose(0, friends.board().hand[..5])
    expect friends.vote(0, :approve) fails e and e.message == "You can't vote on your own word."
    for _ in 0..2 { friends.vote(1, :approve) }
    expect friends.board().bridge.is_empty()
  })
}

test "a vote on one word never counts for the next" {
  play(() => {
    friends = dealt(["ann", "bo", "cy"])
    friends.propose(0, friends.board().hand[..5])
    friends.vote(1, :approve)
    step = friends.board().step
    friends.take_back(0)
    friends.propose(0, friends.board().hand[..4])
    expect friends.players[1].send(Server.moves.vote(friends.id, step, :approve)) fails e
      and e.message.contains("has moved on")
    friends.vote(2, :approve)
    expect friends.board().bridge.is_empty()
  })
}

test "three friends approve at once, and the word is added once" {
  play(() => {
    friends = dealt(["ann", "bo", "cy", "di"])
    friends.propose(0, friends.board().hand[..5])
    approval = Server.moves.vote(friends.id, friends.board().step, :approve)
    replies = tasks.map_index(3, i => friends.players[i + 1].post_call(approval))
    expect replies.count(reply => reply.contains("has moved on")) == 1
    expect friends.board().bridge.size == 1 and friends.board().turn == 1
  })
}

test "the game ends when the gap is spanned, and the weakest joint limits who crosses" {
  play(() => {
    friends = dealt(["ann", "bo"], gap: 12)
    for (overlap, cost) in [(0, 5), (3, 3), (2, 3)] { friends.build(overlap, cost) }
    expect friends.board().stage is :building and friends.board().ants_across is none
    friends.build(overlap: 4, cost: 1)
    expect friends.board().stage is :spanned and friends.board().ants_across == 6
    expect friends.pass(0) fails e and e.message == "This game is over."
  })
}

test "no more ants cross than are left, and those that overshoot are spent" {
  play(() => {
    friends = dealt(["ann", "bo"], gap: 10, hand_size: 8)
    for (overlap, cost) in [(0, 5), (3, 7)] { friends.build(overlap, cost) }
    expect friends.board().ants_across == 4
  })
}
