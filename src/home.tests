import test_tabs { css }
import server/scenarios { wait }
import ./account { joined }
import ./friends { Friends, dealt }
import ./main { play }
import ./endings

with scenarios

test "someone's own games are listed, newest first" with test_tabs {
  play(() => {
    (ann, bo) = (joined("ann"), joined("bo"))
    for name in ["Creek", "Ditch"] { _ = ann.send(Server.home.host(name)) }
    _ = bo.send(Server.home.host("Puddle"))
    expect ann.open_tab("/").texts(css("li h3")) == ["Ditch", "Creek"]
  })
}

test "a game's name has up to 40 characters" with test_tabs {
  play(() => {
    (ann, longest) = (joined("Ann").open_tab("/"), "W".repeat(40))
    ann.type("Name your game", "W".repeat(41))
    ann.click("Host a game")
    expect ann.is_visible("Enter a name of up to 40 characters.")
    ann.type("Name your game", longest)
    ann.click("Host a game")
    expect ann.texts(css("h1")) == [longest]
    ann.visit("/")
    expect ann.texts(css("li h3")) == [longest]
  })
}

test "the list says whose move it is, and how a game ended" with test_tabs {
  play(() => {
    friends = dealt(["ann", "bo"], gap: 10)
    expect badges(friends) == ["Your move", "Building"]
    friends.propose(0, friends.word(overlap: 0, cost: 6))
    expect badges(friends) == ["Building", "Your move"]
    friends.vote(1, :approve)
    friends.build(overlap: 2, cost: 4)
    expect badges(friends) == ["6 ants across", "6 ants across"]
  })
}

test "a player's record adds up the games that were spanned" with test_tabs {
  play(() => {
    var friends = dealt(["ann", "bo"], gap: 10)
    for overlap in [3, 1] {
      friends.build(overlap: 0, cost: 5)
      friends.build(overlap, cost: 5)
      last = friends
      for seat in [0, 1] { friends.id = last.play_again(seat) }
      friends.deal()
    }

    tab = friends.players[1].open_tab("/")
    expect tab.texts(css(".record dd")) == ["2", "12", "9"]
    expect tab.texts(css(".games .muted"))[0] == "ann, bo · a gap of 10"
    expect tab.texts(css(".best .joint")) == ["3"]
    expect tab.texts(css(".games .badge")) == ["Building", "3 ants across", "9 ants across"]
  })
}

test "someone can host a game every five minutes, but only a hundred in a day" {
  play(() => {
    friends = dealt(["ann", "bo"])
    (ann, bo) = (friends.players[0], friends.players[1])
    friends.call_off(0)
    for _ in 1..100 {
      wait(5m)
      _ = ann.send(Server.home.host("Ditch"))
    }

    again = Server.endings.play_again(friends.id)
    for call in [Server.home.host("Ditch"), copy again] {
      expect ann.send(call) fails e and e.message.contains("100 games")
    }

    // She can still play in a friend's game, and host again the next day.
    expect bo.send(again) == ann.send(again)
    wait(7h)
    _ = ann.send(Server.home.host("Ditch"))
  })
}

fn badges(friends: Friends) -> List<Text> {
  friends.players.flat_map(player => {
    tab = player.open_tab("/")
    shown = tab.texts(css(".games .badge"))
    tab.close()
    shown
  })
}
