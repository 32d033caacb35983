// From 320 wide up, every screen fits. picture_page.tests has the picture, which may scroll.
import test_tabs { BoundingBox, BrowserTab, css }
import server/scenarios { wait }
import ./account { joined, joined_as, signed_in }
import ./friends { dealt, gathered_at }
import ./main { play }
import ./tour { tour }

with scenarios, test_tabs

fn expect_no_sideways_scroll(tab: BrowserTab, widths: [Int] = [320, 390]) {
  wait(2s)
  for width in widths {
    tab.resize(width, 800)
    expect not tab.overflows_horizontally(css("html"))
  }
}

fn is_between_sides(inner: BoundingBox, outer: BoundingBox) -> Bool {
  outer.x <= inner.x and inner.x + inner.width <= outer.x + outer.width
}

test "the button for a long-named friend's next game lies inside its card" {
  (name, width) = ("Maria Fernanda Rodríguez García", each(320, 390))
  play(() => {
    friends = gathered_at("Creek", [joined_as("maria", name), joined("Bo")])
    friends.call_off(0)
    next_id = friends.play_again(0)
    (bo, button) = (friends.tab(1), "Join {name}'s next game")
    expect_no_sideways_scroll(bo, [width])
    expect is_between_sides(bo.bounding_box(button), bo.bounding_box(css(".ending")))
    bo.click(button)
    expect bo.address() == "/games/{next_id}" and bo.texts(css(".players strong")) == [name, "Bo"]
  })
}

test "a game that has just been dealt fits a small phone" {
  play(() => {
    friends = dealt(["Ann", "Bo"])
    for seat in [0, 1] {
      expect_no_sideways_scroll(friends.tab(seat), [320, 344, 360])
    }
  })
}

test "the longest names fit, from the invitation to the best bridge" {
  play(() => {
    var friends = gathered_at("W".repeat(40), [joined_as("wide", "W".repeat(100))])
    friends.players.push(joined("Bo"))
    bo = friends.players[1].open_tab("/join/{friends.board().code}")
    expect_no_sideways_scroll(bo)
    bo.click("Take a seat")
    expect_no_sideways_scroll(bo)

    friends.deal()
    friends.propose(0, friends.word(overlap: 0, cost: 9))
    expect_no_sideways_scroll(bo)
    friends.approve()
    expect_no_sideways_scroll(bo)
    friends.build(overlap: 2, cost: 9)
    expect_no_sideways_scroll(bo)
    bo.visit("/")
    expect bo.is_visible("Your best bridge, at {"W".repeat(40)}")
    expect_no_sideways_scroll(bo)
  })
}

test "the staff's buttons leave room to read each person's name" {
  play(() => {
    _ = joined("Bo")
    office = signed_in("admin").open_tab("/people")
    for width in [320, 390] {
      office.resize(width, 800)
      expect office.bounding_boxes(css(".list li > div")).all(name => name.width >= 120.0)
    }
  })
}

// These are the narrowest, two phones, and the narrowest of each wider layout.
const all_widths = [320, 360, 390, 577, 769, 896]

test "every screen fits at any width, with its buttons whole, whatever people have written" {
  set_time_limit(5m)

  // A word, many words, and a run of characters that no line may break.
  text = each("W", "Wo ", "\u{1F468}\u{200D}").repeat(200)
  play(() => tour(text.first_chars(100), text.first_chars(40), text.first_chars(200), expect_fit))
}

// The picture's frame is the only one of a screen's boxes that may hold more than its width.
fn expect_fit(tab: BrowserTab, stop: Str) {
  for width in all_widths {
    tab.resize(width, 800)
    spills = tab.overflows_horizontally(css("html, .card, dialog, .lines, button, .button"))
    expect (stop, width, spills) == (stop, width, false)
  }
}
