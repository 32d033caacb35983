// Calling a game off, which its host does alone, and its guests can ask for while the host is away.
import tasks
import test_tabs { css }
import server/scenarios { kill, start, wait }
import ./endings
import ./friends { Friends, dealt }
import ./main { play }
import ./moves

with scenarios

const six: List<Str> = ["ann", "bo", "cy", "di", "ed", "flo"]

fn asking(friends: Friends, seen_by: Int = 0) -> List<Text> {
  players = friends.board(seen_by).players
  players.filter(player => player.is_asking_to_end).map(player => player.name)
}

test "the host calls a game off, even during a vote" with test_tabs {
  play(() => {
    friends = dealt(["ann", "bo"])
    friends.propose(0, friends.word(overlap: 0, cost: 4))
    (ann, bo) = (friends.tab(0), friends.tab(1))
    expect not bo.is_visible("Call off")
    ann.click("Call off")
    ann.click("End the game")
    wait(1s)
    expect bo.is_visible("The bridge was called off") and not bo.is_visible("Approve")
  })
}

test "a result stands, and can't be called off" {
  play(() => {
    friends = dealt(["ann", "bo", "cy"], gap: 10)
    for overlap in [0, 2] { friends.build(overlap, cost: 5) }
    expect friends.call_off(0) fails e and e.message == "This game is over."
  })
}

test "a guest can only call a game off while the host is away" {
  play(() => {
    friends = dealt(["ann", "bo"])
    expect friends.call_off(1) fails e and e.message == "Only the host can do that."
    friends.set_away(0, true)
    friends.call_off(1)
    expect friends.board().stage is :called_off and friends.board().ants_across is none
  })
}

test "one guest of five can't end the game by skipping its host, but three can" {
  play(() => {
    friends = dealt(six)
    wait(2m)
    friends.mark_away(5, absent: 0)
    for _ in 0..2 { friends.call_off(5) }
    expect friends.board().stage is :building
    for seat in 0..6 {
      expect asking(friends, seen_by: seat) == ["flo"] and friends.board(seat).asks_needed == 3
    }

    friends.call_off(1)
    friends.set_away(1, true)
    expect friends.board().stage is :building
    kill()
    start([])
    friends.call_off(2)
    expect friends.board().stage is :called_off and friends.board().ants_across is none
  })
}

test "an ask lapses when the host returns, and can be taken back" {
  play(() => {
    friends = dealt(["ann", "bo", "cy"])
    expect friends.call_off(1) fails e and e.message == "Only the host can do that."
    friends.set_away(0, true)
    friends.call_off(1)
    for is_away in [false, true] { friends.set_away(0, is_away) }
    friends.call_off(2)
    expect friends.board().stage is :building and asking(friends) == ["cy"]

    friends.set_away(1, true)
    expect friends.call_off(1) fails e and e.message.contains("You're marked as away")
    friends.take_back_ask(2)
    friends.set_away(1, false)
    friends.call_off(1)
    expect friends.board().stage is :building and asking(friends) == ["bo"]
    friends.call_off(2)
    expect friends.board().stage is :called_off
  })
}

test "a guest who is left alone at the table has to wait, but an absent host doesn't" {
  play(() => {
    friends = dealt(["ann", "bo", "cy"])
    for seat in [0, 2] { friends.set_away(seat, true) }
    friends.call_off(1)
    expect friends.board().stage is :building
    friends.call_off(0)
    expect friends.board().stage is :called_off
  })
}

test "asking doesn't restart the two minutes, or put anyone's screen out of date" {
  play(() => {
    friends = dealt(["ann", "bo", "cy"])
    friends.set_away(0, true)
    (passing, asker) = (Server.moves.pass(friends.id, friends.board().step), each(1, 2))
    wait(2m)
    friends.call_off(asker)
    friends.take_back_ask(asker)
    friends.call_off(asker)
    expect friends.board().players[1].is_overdue
    friends.players[1].send(passing)
    expect friends.board().turn == 2 and asking(friends).size == 1
  })
}

test "five guests ask at once, and the third ends the game" {
  play(() => {
    friends = dealt(six)
    friends.set_away(0, true)
    ask = Server.endings.call_off(friends.id)
    replies = tasks.map_index(5, i => friends.players[i + 1].post_call(ask))
    expect replies.count(reply => reply.contains("This game is over.")) == 2
    expect friends.board().stage is :called_off
  })
}

test "every player sees who is asking, and how many it takes" with test_tabs {
  play(() => {
    friends = dealt(six)
    (ann, flo) = (friends.tab(0), friends.tab(5))
    expect not flo.is_visible("Ask to call off")
    friends.set_away(0, true)
    wait(2s)
    expect not flo.is_visible("Call off") and not ann.is_visible("Ask to call off")
    flo.click("Ask to call off")
    expect flo.has_text(css("dialog"), "Once 3 guests are asking")
    flo.click("Ask")
    wait(2s)
    for tab in [ann, flo] {
      expect tab.is_visible("flo is asking to call off this bridge. It takes 3 guests.")
      expect tab.texts(css(".players small")).map(notes => notes.contains("asking to call off"))
        == [false, false, false, false, false, true]
    }

    expect not flo.is_visible("Ask to call off") and not ann.is_visible("Stop asking")
    friends.call_off(1)
    friends.set_away(5, true)
    wait(2s)
    expect ann.is_visible("bo and flo are asking to call off this bridge. It takes 3 guests.")
    flo.click("Stop asking")
    expect flo.is_visible("bo is asking to call off this bridge. It takes 3 guests.")
      and not flo.is_visible("Ask to call off")
    ann.click("I'm back")
    expect ann.count(css(".asks")) == 0
  })
}

test "the only guest is told that asking ends the game at once, and it does" with test_tabs {
  play(() => {
    friends = dealt(["ann", "bo"])
    friends.set_away(0, true)
    bo = friends.tab(1)
    bo.click("Ask to call off")
    expect bo.has_text(css("dialog"), "it ends at once")
    bo.click("Ask")
    expect bo.is_visible("The bridge was called off") and bo.count(css(".asks")) == 0
  })
}
