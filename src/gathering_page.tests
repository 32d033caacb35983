import test_tabs { css, open_tab }
import server/scenarios { wait }
import ./account { join_by_form, joined }
import ./friends { dealt, gathered }
import ./main { play }

with scenarios, test_tabs

test "a host's link takes a new friend through joining to a seat" {
  play(() => {
    ann = joined("ann").open_tab("/")
    ann.type("Name your game", "Creek")
    ann.click("Host a game")
    expect ann.is_disabled("Deal the ants")
    ann.click("Copy a link")
    path = "/join/{ann.texts(css(".invitation-code"))[0]}"
    expect ann.copied() is some(link) and link.starts_with("http") and link.ends_with(path)

    bo = open_tab(path, browser: "phone")
    join_by_form(bo, "bo")
    expect bo.is_visible("ann needs help to bridge a gap of 18 ants.")
    bo.click("Take a seat")
    expect bo.is_visible("Waiting for the host to deal") and not bo.is_visible("Deal the ants")
    wait(2s)
    expect ann.texts(css(".players strong")) == ["ann", "bo"]
    ann.click("Deal the ants")
    wait(1s)
    expect not bo.is_visible("Waiting for the host to deal")
  })
}

test "everyone sees the gap that the host sets, and how many ants it leaves" {
  play(() => {
    friends = gathered(["ann", "bo", "cy"])
    (ann, bo) = (friends.tab(0), friends.tab(1))
    ann.type("Width of the gap", "25")
    ann.type("Ants in each hand", "11")
    wait(1s)
    expect bo.count(css(".vacancy")) == 25
    expect bo.is_visible("You'll have 33 ants between you. The gap takes 25, which leaves 8.")
    ann.type("Ants in each hand", "8")
    expect ann.is_disabled("Deal the ants") and ann.has_text(css(".prospects"), "too wide")
  })
}

test "a game isn't dealt with its old gap, if an outage lost the host's new one" {
  play(() => {
    friends = gathered(["ann", "bo"])
    ann = friends.tab(0)
    ann.set_network(:offline)
    ann.type("Width of the gap", "25")
    wait(10s)
    ann.click("Deal the ants")

    // The page has now given up on the gap, but is still trying to deal.
    wait(25s)
    ann.set_network(:ok)
    wait(1m)
    expect friends.board().stage is :gathering
    expect ann.screen().contains("Have another look, and deal again.")
  })
}

test "a deal takes in the sliders' moves that are still on their way" {
  play(() => {
    friends = gathered(["ann", "bo"])
    ann = friends.tab(0)
    ann.set_network(:late_request(5s))
    ann.type("Width of the gap", "25")
    ann.click("Deal the ants")
    wait(1m)
    expect friends.board().stage is :building and friends.board().setup.gap == 25
  })
}

test "a host can drag a slider to and fro for ten seconds without being refused" {
  set_time_limit(5m)
  play(() => {
    friends = gathered(["ann", "bo"])
    ann = friends.tab(0)
    for frame in 0..600 {
      ann.type("Width of the gap", "{10 + frame % 20}")
      wait(16ms)
    }

    ann.click("Deal the ants")
    expect friends.board(1).stage is :building and friends.board(1).setup.gap == 29
  })
}

test "one guest leaves, and the host removes another" {
  play(() => {
    friends = gathered(["ann", "bo", "cy"])
    (bo, cy) = (friends.tab(1), friends.tab(2))
    bo.click("Leave this game")
    expect bo.is_visible("You haven't built a bridge yet")
    ann = friends.tab(0)
    ann.click("Remove cy")
    ann.click("Remove")
    wait(2s)
    expect ann.texts(css(".players strong")) == ["ann"]
    expect cy.is_visible("You don't have a seat in that game.")
  })
}

test "a wrong code and a late arrival are both explained" {
  play(() => {
    (friends, cy) = (dealt(["ann", "bo"]), joined("cy").open_tab("/"))
    cy.type("Invitation code", "BBB")
    cy.click("Find the game")
    expect cy.is_visible("No game has that code. Ask the host to send it again.")
    cy.type("Invitation code", friends.board().code.lower_ascii())
    cy.click("Find the game")
    expect cy.is_visible("This game has already begun.") and not cy.is_visible("Take a seat")
  })
}
