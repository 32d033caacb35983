import tasks
import test_tabs { css }
import server/scenarios { wait }
import ./friends { Friends, dealt, gathered }
import ./main { play }

with scenarios

test "the host calls a game off, and a friend follows them into another" with test_tabs {
  play(() => {
    friends = dealt(["ann", "bo"], gap: 22)
    friends.propose(0, friends.word(overlap: 0, cost: 4))
    (ann, bo) = (friends.tab(0), friends.tab(1))
    expect not bo.is_visible("Call off")
    ann.click("Call off")
    ann.click("End the game")
    wait(1s)
    expect bo.is_visible("The bridge was called off") and not bo.is_visible("Approve")

    ann.click("Build another bridge")
    wait(2s)
    bo.click("Join ann's next game")
    expect bo.address() == ann.address() and bo.texts(css(".players strong")) == ["ann", "bo"]
    expect bo.count(css(".vacancy")) == 22
  })
}

test "a guest can only call a game off while the host is away" {
  play(() => {
    friends = dealt(["ann", "bo"])
    expect friends.call_off(1) fails e and e.message == "Only the host can do that."
    friends.set_away(0, true)
    friends.call_off(1)
    expect friends.board().stage is :called_off and friends.board().ants_across is none
  })
}

test "a result stands, and friends who ask for another game at once get the same one" {
  play(() => {
    friends = dealt(["ann", "bo", "cy"], gap: 10)
    expect friends.play_again(0) fails e and e.message == "This game isn't over yet."
    for overlap in [0, 2] { friends.build(overlap, cost: 5) }
    expect friends.call_off(0) fails e and e.message == "This game is over."

    ids = tasks.map_index(3, seat => friends.play_again(seat))
    expect ids[0] != friends.id and Set.of(ids).size == 1
  })
}

test "someone who missed the next game can start another" with test_tabs {
  play(() => {
    friends = dealt(["ann", "bo", "cy"])
    friends.call_off(0)
    ids = [0, 1].map(seat => friends.play_again(seat))
    Friends { ..friends, id: ids[0] }.deal()
    expect friends.board(1).rematch_host == "ann"

    cy = friends.tab(2)
    expect not cy.is_visible("Join ann's next game")
    cy.click("Build another bridge")
    expect cy.texts(css(".players strong")) == ["cy"]
  })
}

test "however a game ends, any count of the ants in hand is the real one" with test_tabs {
  play(() => {
    (friends, progress) = (gathered(["ann", "bo"]), each(0..4))
    if progress >= 1 { friends.deal() }
    if progress >= 2 { friends.build(overlap: 0, cost: 9) }
    if progress == 3 { friends.build(overlap: 2, cost: 9) } else { friends.call_off(0) }

    (tab, held) = (friends.tab(1), friends.board(0).hand.size + friends.board(1).hand.size)
    if tab.texts(css(".figures dt")).find("Ants in hand") is some(position) {
      expect tab.texts(css(".figures dd"))[position] == "{held}"
    } else {
      expect friends.board().stage is :called_off
    }
  })
}
