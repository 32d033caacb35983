import test_tabs { css }
import server/scenarios
import ./friends { gathered }
import ./main { play }
import ./invitations
import ./talk

with scenarios

test "only the host sets the gap and the hands, or removes a player" {
  play(() => {
    friends = gathered(["ann", "bo", "cy"])
    (id, ann, bo) = (friends.id, friends.players[0], friends.players[1])
    ann.send(Server.lobby.set_gap(id, 25))
    ann.send(Server.lobby.set_hand_size(id, 9))
    for call in [
      Server.lobby.set_gap(id, 10),
      Server.lobby.set_hand_size(id, 20),
      Server.lobby.remove_player(id, friends.board().players[2].id),
    ] {
      expect bo.send(call) fails e and e.message == "Only the host can do that."
    }

    expect friends.board(1).setup == setup.Setup { gap: 25, hand_size: 9 }
  })
}

test "a guest can leave, but the host can't" {
  play(() => {
    friends = gathered(["ann", "bo"])
    leaving = Server.lobby.leave(friends.id)
    expect friends.players[0].send(leaving) fails e and e.message.contains("The host can't leave")
    friends.players[1].send(leaving)
    expect friends.board().players.size == 1
    expect friends.board(1) fails e and e.kind is :not_found
  })
}

test "a guest who has left keeps their line, can't be removed, and comes back by the same code"
    with test_tabs {
  play(() => {
    friends = gathered(["Ann", "Bo", "Cy"])
    (ann, bo, seen) = (friends.players[0], friends.players[1], friends.board(1))
    bo.send(Server.talk.say(seen.id, "Back soon"))
    bo.send(Server.lobby.leave(seen.id))
    expect friends.tab(0).texts(css(".lines p")) == ["Bo: Back soon"]

    expect ann.send(Server.lobby.remove_player(seen.id, seen.players[1].id)) fails e
      and e.message == "That player has already left."
    expect friends.board().code == seen.code
    friends.seat(bo)
    expect friends.board().players.map(player => player.name) == ["Ann", "Cy", "Bo"]
  })
}

test "someone who was removed can't come back with the code that they had" {
  play(() => {
    friends = gathered(["ann", "bo"])
    seen = friends.board(1)
    friends.players[0].send(Server.lobby.remove_player(friends.id, seen.players[1].id))
    expect friends.players[1].send(Server.invitations.accept(seen.code)) fails e
      and e.kind is :not_found
  })
}
