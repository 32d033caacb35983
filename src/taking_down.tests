import tasks
import server/scenarios { kill, start, wait }
import ../share/letters
import ./friends { Friends, dealt, weak_start }
import ./main { play }
import ./moves
import ./talk { Event }

with scenarios

// The ants in the bridge, those in the water, and those in each hand.
fn count_ants(friends: Friends) -> (Int, Int, List<Int>) {
  board = friends.board()
  hands = board.players.map(player => player.ants)
  for seat, held in hands { expect friends.board(seat).hand.size == held }
  (
    board.bridge.sum(word => word.text.size - word.overlap),
    board.fallen.sum(word => word.text.size - word.overlap),
    hands,
  )
}

fn last_line(friends: Friends) -> (Text, Event)? {
  friends.players[0].send(Server.talk.lines(friends.id)).last().map(line => (line.name, line.event))
}

test "a word comes down by the group's vote, and its joint no longer limits who crosses" {
  play(() => {
    friends = weak_start(["ann", "bo", "cy"])
    weak = friends.board().bridge[1]
    friends.propose_take_down(2)
    expect friends.board(1).proposal?.question == :take_down(weak)
    friends.vote(0, :approve)
    expect count_ants(friends) == (9, 0, [10, 11, 15])
    friends.vote(1, :approve)
    expect count_ants(friends) == (5, 4, [10, 11, 15]) and friends.board().turn == 2
    expect last_line(friends) == some(("cy", :proposed_take_down(weak.text, :approved)))
    expect friends.propose_take_down(2) fails e
      and e.message == "Only one word can come down in a turn."

    for cost in [5, 4, 4] { friends.build(overlap: 3, cost) }
    expect count_ants(friends) == (18, 4, [6, 7, 10])
    expect friends.board().ants_across == 9 and friends.board().fallen == [weak]
    expect friends.propose_take_down(2) fails e and e.message == "This game is over."
  })
}

test "a take-down that's rejected, or overtaken by calling off, leaves the word standing" {
  play(() => {
    friends = weak_start(["ann", "bo", "cy"])
    word = friends.board().bridge[1].text
    expect friends.propose_take_down(0) fails e and e.message == "It isn't your turn."
    friends.propose_take_down(2)
    expect friends.propose_take_down(2) fails e and e.message.contains("still voting")
    expect friends.vote(2, :approve) fails e and e.message == "You can't vote on your own proposal."
    expect friends.take_back(1) fails e and e.message.starts_with("Only its proposer")
    friends.vote(0, :reject)
    expect count_ants(friends) == (9, 0, [10, 11, 15]) and friends.board().turn == 0
    expect last_line(friends) == some(("cy", :proposed_take_down(word, :rejected)))

    friends.propose_take_down(0)
    friends.vote(1, :approve)
    friends.call_off(0)
    expect count_ants(friends) == (9, 0, [10, 11, 15]) and friends.board().proposal is none
    expect last_line(friends) == some(("ann", :proposed_take_down(word, :called_off)))
  })
}

test "a take-down is refused unless the ants in hand would outnumber those still needed" {
  cost = each(3, 2)
  play(() => {
    friends = dealt(["ann", "bo"], hand_size: 12)
    friends.build(overlap: 0, cost: 5)
    friends.build(overlap: 1, cost: 3)
    friends.take_down()
    friends.build(overlap: 2, cost)
    if cost == 2 { return friends.propose_take_down(1) }

    expect friends.propose_take_down(1) fails e
      and e.message.contains("would take 13 more ants. You hold 13 between you")
    friends.build(overlap: 2, cost: 7)
    friends.build(overlap: 2, cost: 3)
    expect count_ants(friends) == (18, 3, [1, 2]) and friends.board().ants_across == 3
  })
}

test "an emptied bridge takes a first word again, and fallen ants can't be spent or swapped" {
  play(() => {
    friends = dealt(["ann", "bo"], gap: 10)
    expect friends.propose_take_down(0) fails e and e.message.starts_with("The bridge is empty")

    // Ann's word has her only ant with one letter.
    hand = friends.board().hand
    lone = hand.bytes.find_where(ant => letters.count_of(hand, ant) == 1) else panic("there's none")
    (lost, first) = (hand[lone..lone + 1], min(lone, 10))
    friends.propose(0, hand[first..first + 5])
    friends.approve()
    kept = friends.board().hand
    friends.take_down()
    expect kept.size == 10 and friends.board().hand == kept

    expect friends.propose(1, friends.board(1).hand[..10]) fails e
      and e.message.contains("the first word has to be shorter than the gap")
    friends.build(overlap: 0, cost: 4)
    expect count_ants(friends) == (4, 5, [10, 11])

    expect friends.propose(0, friends.board().bridge[0].text + lost) fails e
      and e.message == "You're short of ants: {lost}."
    expect friends.swap(0, lost) fails e and e.message.contains("from your own hand")
    _ = friends.swap(0, kept[..1])
    expect count_ants(friends) == (4, 5, [10, 11])
  })
}

test "take-backs of both kinds count together, and a later turn reaches an earlier word" {
  play(() => {
    friends = weak_start(["ann", "bo", "cy"])
    word = friends.board().bridge[1].text
    friends.propose_take_down(2)
    friends.take_back(2)
    expect friends.board().turn == 2
    expect last_line(friends) == some(("cy", :proposed_take_down(word, :taken_back)))
    friends.take_down()
    friends.propose(2, friends.word(overlap: 2, cost: 3))
    expect friends.board(2).proposal?.taking_back_ends_turn == true
    friends.take_back(2)
    expect friends.board().turn == 0

    friends.take_down()
    expect count_ants(friends) == (0, 9, [10, 11, 15]) and friends.board().bridge.is_empty()
  })
}

test "a take-down outlasts a restart and a skipped voter, and an absent proposer loses the turn" {
  play(() => {
    friends = weak_start(["ann", "bo", "cy", "di"])
    friends.propose_take_down(2)
    friends.vote(0, :approve)
    seen = friends.board(3)
    kill()
    start([])
    wait(2m)
    friends.mark_away(2, absent: 3)
    friends.set_away(2, true)
    expect friends.board().proposal is not none
    friends.vote(1, :approve)
    expect count_ants(friends) == (5, 4, [10, 11, 15, 15]) and friends.board().turn == 0

    friends.set_away(3, false)
    expect friends.players[3].send(Server.moves.vote(seen.id, seen.step, :approve)) fails e
      and e.message.contains("has moved on")
  })
}

test "a fallen word may be laid again, and is paid for afresh" {
  play(() => {
    friends = dealt(["ann", "bo"], hand_size: 20)
    (anns, bos) = (friends.board(0).hand, friends.board(1).hand)
    word = letters.without(anns, letters.without(anns, bos))[..2].utf8_lossy()
    for author in [0, 1] {
      friends.propose(author, word)
      friends.approve()
      friends.take_down()
    }

    expect friends.board().fallen.map(fallen => (fallen.text, fallen.author))
      == [(word, 0), (word, 1)]
    expect count_ants(friends) == (0, 4, [18, 18])
  })
}

test "the proposer has two fresh minutes, even if the vote was closed by someone's leaving" {
  is_by_vote = each(true, false)
  play(() => {
    friends = weak_start(["ann", "bo", "cy"])
    friends.propose_take_down(2)
    friends.vote(0, :approve)
    wait(5m)
    if is_by_vote { friends.vote(1, :approve) } else { friends.set_away(1, true) }
    expect count_ants(friends) == (5, 4, [10, 11, 15])

    wait(115s)
    expect friends.mark_away(0, absent: 2) fails e and e.message.contains("two minutes")
    wait(5s)
    friends.mark_away(0, absent: 2)
    expect friends.board().turn == 0
  })
}

test "with everyone else away, a take-down waits, and one that passes still counts for the turn" {
  play(() => {
    friends = weak_start(["ann", "bo", "cy"])
    friends.propose_take_down(2)
    for seat in [0, 1] { friends.set_away(seat, true) }
    expect count_ants(friends) == (9, 0, [10, 11, 15])

    friends.set_away(0, false)
    friends.set_away(1, false)
    friends.vote(0, :approve)
    for seat in [0, 1] { friends.set_away(seat, true) }
    expect count_ants(friends) == (5, 4, [10, 11, 15])
    expect friends.propose_take_down(2) fails e and e.message.starts_with("Only one word")

    // A free take-back isn't a new turn, though it too leaves Cy to move with nobody there.
    friends.propose(2, friends.word(overlap: 2, cost: 3))
    friends.take_back(2)
    expect friends.propose_take_down(2) fails e and e.message.starts_with("Only one word")
    friends.pass(2)
    friends.propose_take_down(2)
  })
}

test "three friends approve at once as the proposer takes it back, and at most one word falls" {
  play(() => {
    friends = weak_start(["ann", "bo", "cy", "di"])
    friends.propose_take_down(2)
    (id, step) = (friends.id, friends.board().step)
    first = each(0, 2)
    replies = tasks.map_index(4, i => {
      seat = (first + i) % 4
      call = if seat == 2 {
        Server.moves.withdraw(id, step)
      } else {
        Server.moves.vote(id, step, :approve)
      }

      (seat, friends.players[seat].post_call(call).contains("has moved on"))
    })

    was_too_late = replies.has((2, true))
    expect count_ants(friends)
      == if was_too_late { (5, 4, [10, 11, 15, 15]) } else { (9, 0, [10, 11, 15, 15]) }
    expect friends.board().proposal is none and friends.board().turn == 2
    expect friends.players[0].send(Server.talk.lines(id)).size == 3
  })
}
