import server/scenarios { kill, start }
import ../share/letters
import ./friends { dealt, gathered }
import ./main { play }
import ./swapping
import ./talk

with scenarios

test "a word takes its ants from its author's hand, and returns them if it's taken back" {
  play(() => {
    friends = dealt(["ann", "bo"])
    (anns, bos) = (friends.board(0).hand, friends.board(1).hand)
    friends.propose(0, " {anns[..4].lower_ascii()} ")
    expect friends.board(1).proposal?.question is some(:lay(word)) and word.text == anns[..4]
    expect friends.board(0).hand == anns[4..] and friends.board(1).hand == bos
    expect friends.board(1).players.map(player => player.ants) == [11, 15]

    expect friends.take_back(1) fails e and e.message == "Only its author can take a word back."
    friends.take_back(0)
    expect friends.board(0).hand == anns and friends.board().turn == 0
  })
}

test "a second take-back ends the turn, and the count starts afresh with the next" {
  play(() => {
    friends = dealt(["ann", "bo", "cy"])
    hand = friends.board().hand
    for (size, turn) in [(4, 0), (5, 1)] {
      friends.propose(0, hand[..size])
      friends.take_back(0)
      expect friends.board().turn == turn and friends.board().hand == hand
    }

    friends.propose(1, friends.word(overlap: 0, cost: 4))
    friends.take_back(1)
    for seat in [1, 2] { friends.pass(seat) }
    friends.propose(0, hand[..4])
    friends.take_back(0)
    expect friends.board().turn == 0
  })
}

test "neither stepping away during the vote nor a restart earns another free take-back" {
  play(() => {
    friends = dealt(["ann", "bo"])
    word = friends.word(overlap: 0, cost: 4)
    friends.propose(0, word)
    friends.take_back(0)
    friends.propose(0, word)
    for is_away in [true, false] { friends.set_away(0, is_away) }
    kill()
    start([])
    friends.take_back(0)
    expect friends.board().turn == 1
  })
}

test "nobody can spell with a letter that only a friend holds" {
  play(() => {
    friends = dealt(["ann", "bo"])
    anns = friends.board(0).hand
    bos_letter = letters.without(friends.board(1).hand, anns)[..1].utf8_lossy()
    expect friends.propose(0, "{anns}{bos_letter}") fails e
      and e.message == "You're short of ants: {bos_letter}."
    expect friends.board(0).hand == anns
  })
}

test "turns go round the table, and nobody moves out of turn or during a vote" {
  play(() => {
    friends = dealt(["ann", "bo", "cy"])
    expect friends.propose(1, friends.board(1).hand) fails e and e.message == "It isn't your turn."
    expect friends.pass(2) fails e and e.message == "It isn't your turn."
    for seat in [0, 1, 2] { friends.pass(seat) }
    friends.propose(0, friends.board().hand[..3])
    expect friends.propose(0, friends.board().hand[..3]) fails e
      and e.message.contains("still voting")
    expect friends.pass(0) fails e and e.message.contains("still voting")
  })
}

test "a pass from an earlier round doesn't give up this turn" {
  play(() => {
    friends = dealt(["ann", "bo"])
    stale = Server.moves.pass(friends.id, friends.board().step)
    for seat in [0, 1] { friends.pass(seat) }
    expect friends.players[0].send(stale) fails e and e.message.contains("has moved on")
  })
}

test "a word or a swap from an earlier round is refused, and changes nothing" {
  play(() => {
    friends = dealt(["Ann", "Bo"])
    (ann, seen, word) = (friends.players[0], friends.board(), friends.word(overlap: 0, cost: 4))
    for seat in [0, 1] { friends.pass(seat) }
    for stale in [
      Server.moves.propose(seen.id, seen.step, word),
      Server.swapping.swap(seen.id, seen.step, seen.hand[..1]),
    ] {
      expect ann.send(stale) fails e
        and e.message == "The game has moved on since you saw it. Have another look."
    }

    board = friends.board()
    expect board.hand == seen.hand and board.swaps_left == 2 and board.turn == 0
    expect ann.send(Server.talk.lines(seen.id)).map(line => (line.name, line.event))
      == [("Ann", :passed), ("Bo", :passed)]
    friends.propose(0, word)
    expect friends.board().proposal?.question is some(:lay(proposed)) and proposed.text == word
  })
}

test "nobody moves before the deal" {
  play(() => {
    expect gathered(["ann", "bo"]).pass(0) fails e
      and e.message == "The ants haven't been dealt yet."
  })
}
