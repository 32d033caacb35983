import server/scenarios
import ./account { joined }
import ./friends { gathered }
import ./main { play }
import ./invitations

with scenarios

test "each player is dealt a hand of their own, of the size that the host chose" {
  play(() => {
    friends = gathered(["ann", "bo"])
    expect friends.board().hand == ""
    friends.players[0].send(Server.lobby.set_hand_size(friends.id, 12))
    friends.deal()
    (anns, bos) = (friends.board(0).hand, friends.board(1).hand)
    expect anns.size == 12 and bos.size == 12 and anns != bos
  })
}

test "a deal takes the host, a friend, and more ants than the gap" {
  play(() => {
    expect gathered(["cy"]).deal() fails e and e.message.contains("at least one friend")
    friends = gathered(["ann", "bo"])
    expect friends.deal(seat: 1) fails e and e.message == "Only the host can do that."
    friends.players[0].send(Server.lobby.set_gap(friends.id, 30))
    expect friends.deal() fails e and e.message.contains("none would be left to cross")
    friends.players[0].send(Server.lobby.set_gap(friends.id, 29))
    friends.deal()
  })
}

test "a deal is refused if someone has sat down since the host looked" {
  play(() => {
    friends = gathered(["ann", "bo"])
    stale = Server.dealing.deal(friends.id, Seen.of(friends.lineup()))
    friends.seat(joined("cy"))
    expect friends.players[0].send(stale) fails e and e.message.contains("aren't as you saw them")
  })
}

test "the deal fixes the players, the gap and the hands" {
  play(() => {
    friends = gathered(["ann", "bo"])
    friends.deal()
    (id, ann, dealt) = (friends.id, friends.players[0], friends.board())
    for call in [
      Server.lobby.set_gap(id, 10),
      Server.lobby.set_hand_size(id, 20),
      Server.lobby.remove_player(id, dealt.players[1].id),
    ] {
      expect ann.send(call) fails e and e.message == "The ants have already been dealt."
    }

    expect friends.deal() fails e and e.message == "The ants have already been dealt."
    expect friends.players[1].send(Server.lobby.leave(id)) fails e and e.kind is :invalid
    expect joined("cy").send(Server.invitations.accept(dealt.code)) fails e
      and e.message == "This game has already begun."
    expect friends.board() == dealt
  })
}
