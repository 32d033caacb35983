// The game that README.md walks a newcomer through, button by button.
import test_tabs { css, open_tab }
import server/scenarios { wait }
import ./account { join_by_form }
import ./main { play }

test "two new friends play the README's first game" with scenarios, test_tabs {
  play(() => {
    ann = open_tab("/")
    join_by_form(ann, "ann")
    ann.type("Name your game", "Creek")
    ann.click("Host a game")
    ann.click("Copy a link")
    link = ann.copied() else panic("nothing was copied")
    bo = open_tab(
      link[link.find_bytes("/join/") else panic("it's no invitation")..],
      browser: "private",
    )
    join_by_form(bo, "bo")
    bo.click("Take a seat")
    wait(2s)
    ann.type("Width of the gap", "10")
    ann.click("Deal the ants")

    for position in 1..=6 { ann.click(css(".hand button:nth-child({position})")) }
    ann.click("Propose")
    wait(2s)
    bo.click("Approve")

    bo.click(css(".starters small", text: "carries 6"))
    for position in 12..=15 { bo.click(css(".hand button:nth-child({position})")) }
    bo.click("Propose")
    wait(2s)
    ann.click("Approve")
    wait(2s)
    for tab in [ann, bo] {
      expect tab.is_visible("6 ants got across!") and tab.is_visible("Build another bridge")
      expect tab.texts(css(".limits dd")) == ["2 × 3 = 6", "20"]
    }
  })
}
