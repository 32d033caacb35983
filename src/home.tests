import test_tabs { css }
import server/scenarios
import ./account { joined }
import ./main { play }

with scenarios

test "someone's own games are listed, newest first" with test_tabs {
  play(() => {
    (ann, bo) = (joined("ann"), joined("bo"))
    for name in ["Creek", "Ditch"] { _ = ann.send(Server.home.host(name)) }
    _ = bo.send(Server.home.host("Puddle"))
    expect ann.open_tab("/").texts(css("li h3")) == ["Ditch", "Creek"]
  })
}
