// Removing a player from the game that a group has gone on to.
import test_tabs { css }
import server/scenarios
import ./endings
import ./friends { Friends, dealt }
import ./invitations
import ./lobby
import ./main { play }

with scenarios

// Four friends finish a game, and Ann hosts the next. Returns both.
fn two_games() -> (Friends, Friends) {
  last = dealt(["ann", "bo", "cy", "di"], gap: 10)
  for overlap in [0, 2] { last.build(overlap, cost: 5) }
  next = Friends { ..last, id: play_again(last, 0) }
  (last, next)
}

fn play_again(last: Friends, seat: Int) -> Text {
  last.players[seat].send(Server.endings.play_again(last.id))
}

fn remove(last: Friends, next: Friends, seat: Int) {
  next.players[0].send(Server.lobby.remove_player(next.id, last.board().players[seat].id))
}

test "removing Bo from a rematch shuts out only Bo" with test_tabs {
  play(() => {
    (last, next) = two_games()
    first_code = next.board().code
    expect play_again(last, 1) == next.id
    remove(last, next, 1)
    expect last.players[1].send(Server.invitations.accept(first_code)) fails e
      and e.kind is :not_found

    bo = last.tab(1)
    bo.click("Build another bridge")
    expect bo.texts(css(".players strong")) == ["bo"]
    expect not bo.received_text().contains(next.board().code)
    for seat in [2, 3] {
      tab = last.tab(seat)
      expect tab.is_visible("Join ann's next game")
      tab.click("Join ann's next game")
      expect tab.address() == "/games/{next.id}"
    }

    next.seat(last.players[1])
    expect next.board().players.map(player => player.name) == ["ann", "cy", "di", "bo"]
  })
}
