// Names and messages may run right to left, and still leave the words around them in order.
import test_tabs { BrowserTab, css }
import server/scenarios
import ./account { joined, joined_as }
import ./friends { gathered_at }
import ./main { play }
import ./talk

with scenarios, test_tabs

// Checks that the line is the name, a gap for the colon, and then all of the message.
fn expect_line_in_order(name: Str, message: Str) -> BrowserTab {
  friends = gathered_at("Creek", [joined_as("sarah", name), joined("Bo")])
  friends.players[0].send(Server.talk.say(friends.id, message))
  expect friends.players[1].send(Server.talk.lines(friends.id)).map(line => (line.name, line.event))
    == [(name, :said(message))]

  bo = friends.tab(1)
  expect bo.count(css(".said > *")) == 2
  (line, pieces) = (bo.bounding_box(css(".said")), bo.bounding_boxes(css(".said > *")))
  expect pieces[0].x - line.x < 10.0
  expect 4.0 < pieces[1].x - (pieces[0].x + pieces[0].width) < 12.0
  bo
}

test "a right-to-left name comes before the colon and the whole message" {
  play(() => {
    bo = expect_line_in_order("שרה", "3 letters would be better")
    expect bo.texts(css(".said")) == ["שרה: 3 letters would be better"]
    expect bo.texts(css(".said > *")) == ["שרה", "3 letters would be better"]
  })
}
