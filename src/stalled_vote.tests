// A vote that has no voter, because everyone but its proposer is away.
import test_tabs { BrowserTab, css }
import server/scenarios { wait }
import ./friends { Friends, dealt }
import ./main { play }

with scenarios, test_tabs

const waiting = "Waiting for a friend to come back and vote"
const usual_notice = "You're marked as away, so turns and votes go on without you."

// Checks both the title of the player's open tab and their first screen.
fn expect_your_move(friends: Friends, seat: Int, tab: BrowserTab, is_called: Bool) {
  wait(2s)
  expect tab.title() == if is_called { "Your move · Creek" } else { "Creek" }
  home = friends.players[seat].open_tab("/")
  expect home.texts(css(".games .badge")) == [if is_called { "Your move" } else { "Building" }]
  home.close()
}

test "a word that has no voter calls the absent friend back, until it's taken back" {
  leaves_first = each(true, false)
  play(() => {
    friends = dealt(["Ann", "Bo"])
    (ann, bo) = (friends.tab(0), friends.tab(1))
    if leaves_first { friends.set_away(1, true) }
    friends.propose(0, friends.word(overlap: 0, cost: 4))
    if not leaves_first { friends.set_away(1, true) }

    call = "Ann is waiting for a friend to come back and vote."
    expect_your_move(friends, 0, ann, false)
    expect_your_move(friends, 1, bo, true)
    expect ann.texts(css(".ballot h2")) == [waiting]
    expect bo.is_visible(call) and bo.is_visible("I'm back") and not bo.is_visible(usual_notice)

    wait(3m)
    expect friends.mark_away(0, absent: 1) fails e and e.message.contains("two minutes")
    expect ann.is_visible(waiting) and not ann.is_visible("Skip Bo")

    ann.click("Take it back")
    expect_your_move(friends, 1, bo, false)
    expect bo.is_visible(usual_notice) and not bo.is_visible(call)
  })
}

test "a take-down that has no voter calls everyone else, until one of them is back" {
  play(() => {
    friends = dealt(["Ann", "Bo", "Cy"])
    friends.build(overlap: 0, cost: 4)
    for seat in [0, 2] { friends.set_away(seat, true) }
    friends.propose_take_down(1)

    (ann, bo, cy) = (friends.tab(0), friends.tab(1), friends.tab(2))
    for (seat, tab) in [(0, ann), (2, cy)] {
      expect_your_move(friends, seat, tab, true)
      expect tab.is_visible("Bo is waiting for a friend to come back and vote.")
    }

    expect bo.texts(css(".ballot h2")) == [waiting]
    cy.click("I'm back")
    expect_your_move(friends, 0, ann, false)
    expect ann.is_visible(usual_notice)
    expect bo.is_visible("Your friends are voting on taking down {friends.board().bridge[0].text}")
    cy.click("Take it down")
    expect friends.board().bridge.is_empty() and friends.board().fallen.size == 1
  })
}

test "a proposer who steps away too isn't called back, but the friend still is" {
  play(() => {
    friends = dealt(["Ann", "Bo"])
    friends.propose(0, friends.word(overlap: 0, cost: 4))
    for seat in [0, 1] { friends.set_away(seat, true) }
    (ann, bo) = (friends.tab(0), friends.tab(1))
    expect_your_move(friends, 0, ann, false)
    expect_your_move(friends, 1, bo, true)
    expect ann.is_visible(waiting) and ann.is_visible(usual_notice)

    // Her return brings no voter, but calling the game off ends the vote.
    ann.click("I'm back")
    expect_your_move(friends, 1, bo, true)
    friends.call_off(0)
    wait(2s)
    expect bo.title() == "Creek" and not bo.is_visible("I'm back")
  })
}
