// A walk through every screen and dialog, for the checks that all of them have to pass.
import test_tabs { BrowserTab, css, open_tab }
import server/scenarios { wait }
import ./account { joined_as, signed_in }
import ./friends { Friends, gathered_at }
import ./lobby
import ./people
import ./talk

// Every player has `name`. Each stop calls `check` with the tab, and a title for a failure to show.
pub fn tour(name: Str, game_name: Str, message: Str, check: fn(BrowserTab, Str)) {
  players = ["ann", "bo", "cy", "di"].map(login => joined_as(login, name))
  friends = Friends { ..gathered_at(game_name, players[..3]), players }
  friends.players[1].send(Server.talk.say(friends.id, message))
  (host, guest) = (friends.tab(0), players[3].open_tab("/join/{friends.board().code}"))

  tour_gathering(friends, host, guest, check)
  tour_votes(friends, host, guest, check)
  tour_absence(friends, guest, check)
  tour_ending(friends, guest, check)
  tour_accounts(name, check)
}

fn stop(tab: BrowserTab, title: Str, check: fn(BrowserTab, Str)) {
  wait(2s)
  check(tab, title)
}

fn stop_at_dialog(tab: BrowserTab, button: Str, title: Str, check: fn(BrowserTab, Str)) {
  tab.click(button)
  expect tab.count(css("dialog[open]")) == 1
  stop(tab, title, check)
  tab.press("escape")
}

fn tour_gathering(
  friends: Friends,
  host: BrowserTab,
  guest: BrowserTab,
  check: fn(BrowserTab, Str),
) {
  stop(guest, "invitation", check)
  guest.click("Take a seat")
  stop(guest, "guest before the deal", check)
  stop_at_dialog(guest, "How to play", "rules", check)
  stop_at_dialog(host, css(".players .seat-1 button"), "removal", check)
  stop_at_dialog(host, "Call off", "calling off", check)
  host.click("Copy a link")
  stop(host, "host before the deal", check)
  friends.players[0].send(Server.lobby.set_gap(friends.id, 40))
  friends.players[0].send(Server.lobby.set_hand_size(friends.id, 20))
  friends.deal()
}

// The words are as long as they can be, and each kind of move leaves its line in the talk.
fn tour_votes(friends: Friends, host: BrowserTab, guest: BrowserTab, check: fn(BrowserTab, Str)) {
  stop(host, "first turn", check)
  stop_at_dialog(host, "Swap ants (2 left)", "swap", check)
  friends.propose(0, friends.word(overlap: 0, cost: 20))
  friends.take_back(0)
  friends.propose(0, friends.word(overlap: 0, cost: 20))
  friends.vote(1, :approve)
  friends.vote(2, :reject)
  stop(host, "own word", check)
  stop(guest, "vote on a word", check)
  friends.vote(3, :approve)

  friends.propose(1, friends.word(overlap: 4, cost: 10))
  for seat in [0, 2] { friends.vote(seat, :reject) }
  friends.build(overlap: 10, cost: 10)
  guest.type("Your word", "Z".repeat(20))
  stop(guest, "misspelled word", check)
  stop_at_dialog(guest, "Take down the last word", "take-down", check)
  friends.propose_take_down(3)
  friends.vote(1, :approve)
  friends.vote(2, :reject)
  wait(125s)
  stop(host, "vote on a take-down", check)
  stop(guest, "own take-down, with a voter to skip", check)
  friends.vote(0, :approve)
  guest.click("Swap ants (2 left)")
  guest.click(css("dialog .hand button:first-child"))
  guest.click(css("dialog .primary"))
  friends.pass(0)
  stop(guest, "fallen word", check)
}

fn tour_absence(friends: Friends, guest: BrowserTab, check: fn(BrowserTab, Str)) {
  friends.set_away(0, true)
  wait(2s)
  stop_at_dialog(guest, "Ask to call off", "asking to call off", check)
  friends.call_off(3)
  for seat in [2, 3] { friends.set_away(seat, true) }
  stop(guest, "away", check)
  friends.propose(1, friends.word(overlap: 1, cost: 10))
  stop(guest, "stalled vote", check)
  for seat in [0, 2, 3] { friends.set_away(seat, false) }
  friends.approve()
}

fn tour_ending(friends: Friends, guest: BrowserTab, check: fn(BrowserTab, Str)) {
  friends.build(overlap: 3, cost: 10)
  _ = friends.play_again(0)
  stop(guest, "ending", check)
  guest.click(css(".ending .primary"))
  guest.visit("/")
  stop(guest, "first screen", check)
  guest.visit("/join/{friends.board().code}")
  stop(guest, "invitation to one's own game", check)
  stranger = joined_as("ed", "Ed").open_tab("/join/{friends.board().code}")
  stop(stranger, "closed invitation", check)
  stranger.visit("/games/{friends.id}")
  stop(stranger, "refusal", check)
  stranger.visit("/")
  stop(stranger, "first screen with no games", check)
}

fn tour_accounts(name: Str, check: fn(BrowserTab, Str)) {
  admin = signed_in("admin")
  admin.send(Server.people.invite(name, "{"w".repeat(60)}@example.com", :member))
  office = admin.open_tab("/account")
  stop(office, "account", check)
  office.click("People")
  stop(office, "people", check)

  visitor = open_tab("/join/BCD-FGH-JKM", browser: "visitor")
  stop(visitor, "welcome", check)
  visitor.click("Create an account")
  stop(visitor, "joining", check)
  for path in ["/forgot-password", "/reset"] {
    visitor.visit(path)
    stop(visitor, path, check)
  }
}
