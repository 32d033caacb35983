// Names and messages may run right to left, and still leave the words around them in order.
import test_tabs { BrowserTab, css }
import server/scenarios
import ./account { joined, joined_as }
import ./friends { gathered_at }
import ./main { play }
import ./talk
import ./tour { tour }

with scenarios, test_tabs

// Checks that the line is the name, a gap for the colon, and then all of the message.
fn expect_line_in_order(name: Str, message: Str) -> BrowserTab {
  friends = gathered_at("Creek", [joined_as("sarah", name), joined("Bo")])
  friends.players[0].send(Server.talk.say(friends.id, message))
  expect friends.players[1].send(Server.talk.lines(friends.id)).map(line => (line.name, line.event))
    == [(name, :said(message))]

  bo = friends.tab(1)
  expect bo.count(css(".said > *")) == 2
  (line, pieces) = (bo.bounding_box(css(".said")), bo.bounding_boxes(css(".said > *")))
  expect pieces[0].x - line.x < 10.0
  expect 4.0 < pieces[1].x - (pieces[0].x + pieces[0].width) < 12.0
  bo
}

test "a right-to-left name comes before the colon and the whole message" {
  play(() => {
    bo = expect_line_in_order("שרה", "3 letters would be better")
    expect bo.texts(css(".said")) == ["שרה: 3 letters would be better"]
    expect bo.texts(css(".said > *")) == ["שרה", "3 letters would be better"]
  })
}

test "no mark of direction in a name turns its message round" {
  // These override the direction, end or begin an isolated run, and begin a paragraph.
  marks = each(
    "\u{202E}",
    "\u{2069}\u{202E}",
    "\u{2067}",
    "\u{2029}\u{202E}",
    "\u{85}\u{202E}",
    "\n\u{202E}",
    "\r\u{202E}",
    "\u{1C}\u{202E}",
  )
  play(() => { _ = expect_line_in_order("שרה{marks}שרה", "3 שלום") })
}

const player_name = "שרה 2"
const game_name = "7 גשרים!"
const greeting = "3 שלום?"

test "every screen keeps each name and message apart from the words around it" {
  set_time_limit(5m)
  play(() => tour(player_name, game_name, greeting, expect_kept_apart))
}

// Markup does that with a <bdi>, and plain text with Unicode's two marks for the same.
fn expect_kept_apart(tab: BrowserTab, stop: Str) {
  (shown, apart) = (tab.texts(css("body"))[0], tab.texts(css("bdi")))
  for text in [player_name, game_name, greeting] {
    marked = "\u{2068}{text}\u{2069}"
    unmarked = shown.replace(marked, "").split_text(text).list().size - 1
    expect (stop, text, unmarked) == (stop, text, apart.count(piece => piece == text))
    expect tab.title() == text or not tab.title().replace(marked, "").contains(text)
  }
}
