import test_tabs { css }
import server/scenarios { wait }
import ./friends { dealt }
import ./game { Vote }
import ./main { play }

with scenarios

test "the table goes on without a slow player, who can come back" with test_tabs {
  play(() => {
    friends = dealt(["ann", "bo", "cy"])
    wait(110s)
    bo = friends.tab(1)
    expect not bo.is_visible("Skip ann")
    wait(15s)
    bo.click("Skip ann")
    expect bo.is_visible("Your turn")
      and bo.texts(css(".players small"))[0] == "host · away · 15 ants"

    ann = friends.tab(0)
    ann.click("I'm back")
    expect ann.is_visible("Step away") and not friends.board().players[0].is_away
  })
}

test "only someone who is holding up the table can be marked away" {
  play(() => {
    friends = dealt(["ann", "bo", "cy"])
    expect friends.mark_away(1, absent: 0) fails e and e.message.contains("two minutes")
    wait(3h)
    expect friends.mark_away(1, absent: 2) fails e and e.message.contains("two minutes")

    // A new word starts the wait again, so its author can't shrink the vote.
    friends.propose(0, friends.word(overlap: 0, cost: 4))
    expect friends.mark_away(0, absent: 2) fails e and e.message.contains("two minutes")
    friends.vote(1, :approve)
    wait(2m)
    expect friends.mark_away(0, absent: 1) fails e and e.message.contains("two minutes")
    friends.mark_away(0, absent: 2)
    expect friends.board().bridge.size == 1
  })
}

test "two slow voters are both skipped after the same two minutes" {
  play(() => {
    friends = dealt(["ann", "bo", "cy", "di"])
    friends.propose(0, friends.word(overlap: 0, cost: 4))
    friends.vote(1, :approve)
    wait(2m)
    for absent in [2, 3] { friends.mark_away(0, absent) }
    expect friends.board().bridge.size == 1
  })
}

test "a bystander who comes and goes doesn't start the wait again" {
  play(() => {
    friends = dealt(["ann", "bo", "cy"])
    wait(2m)
    for is_away in [true, false] {
      friends.set_away(2, is_away)
      expect friends.board().players[0].is_overdue
    }
  })
}

test "a second vote doesn't start the wait again, even if it's a change of mind" {
  play(() => {
    (friends, second) = (dealt(["ann", "bo", "cy", "di"]), each(Vote.approve, :reject))
    friends.propose(0, friends.word(overlap: 0, cost: 4))
    friends.vote(1, :approve)
    wait(2m)
    friends.vote(1, second)
    expect friends.board().players[2].is_overdue
  })
}

test "a change of mind that closes the vote gives the next player two minutes" {
  play(() => {
    friends = dealt(["Ann", "Bo", "Cy"])
    hand = friends.board().hand
    friends.propose(0, friends.word(overlap: 0, cost: 4))
    friends.vote(1, :approve)
    wait(5m)
    friends.vote(1, :reject)
    board = friends.board()
    expect board.proposal is none and board.bridge.is_empty()
    expect board.hand == hand and board.turn == 1

    wait(119s)
    expect friends.mark_away(0, absent: 1) fails e and e.message.contains("two minutes")
    wait(1s)
    friends.mark_away(0, absent: 1)
    expect friends.board().turn == 2
  })
}

test "saying that you're back, without having been away, earns no time" {
  play(() => {
    friends = dealt(["Ann", "Bo"])
    wait(2m)
    friends.set_away(0, false)
    friends.mark_away(1, absent: 0)
    expect friends.board().turn == 1
  })
}

test "a voter who keeps leaving and coming back can't hold a vote open" {
  play(() => {
    friends = dealt(["ann", "bo", "cy", "di"])
    friends.propose(0, friends.word(overlap: 0, cost: 4))
    friends.vote(1, :approve)
    wait(90s)
    for is_away in [true, false] { friends.set_away(2, is_away) }
    wait(30s)
    friends.mark_away(0, absent: 3)
    friends.set_away(2, true)
    expect friends.board().bridge.size == 1
  })
}

test "someone who comes back to a vote, or is left the turn, gets two minutes" {
  play(() => {
    friends = dealt(["ann", "bo", "cy"])
    wait(2m)
    friends.set_away(0, true)
    expect friends.mark_away(2, absent: 1) fails e and e.message.contains("two minutes")

    friends.propose(1, friends.word(overlap: 0, cost: 4))
    wait(2m)
    friends.set_away(0, false)
    wait(119s)
    expect friends.mark_away(1, absent: 0) fails e and e.message.contains("two minutes")
    wait(1s)
    friends.mark_away(1, absent: 0)
  })
}

test "turns and votes skip someone who is away, but their ants still cross" {
  play(() => {
    friends = dealt(["ann", "bo", "cy"], gap: 16, hand_size: 8)
    friends.set_away(1, true)
    for (author, overlap, voter) in [(0, 0, 2), (2, 3, 0)] {
      friends.propose(author, friends.word(overlap, cost: 8))
      expect friends.vote(1, :reject) fails e and e.message.contains("You're marked as away")
      friends.vote(voter, :approve)
    }

    expect friends.board().ants_across == 8
  })
}

test "a word waits if there's nobody to approve it" {
  play(() => {
    friends = dealt(["ann", "bo"])
    friends.propose(0, friends.word(overlap: 0, cost: 4))
    friends.set_away(1, true)
    expect friends.board().proposal is not none
    friends.set_away(1, false)
    friends.vote(1, :approve)
    expect friends.board().bridge.size == 1
  })
}

test "if everyone steps away, the first one back has the turn" {
  play(() => {
    (friends, first) = (dealt(["ann", "bo", "cy"]), each(0, 1, 2))
    for seat in 0..3 { friends.set_away(seat, true) }
    friends.set_away(first, false)
    expect friends.board().turn == first
  })
}
