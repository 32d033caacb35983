// These play a scene twice, changing only Ann's hand, and fail if any route then sends someone else
// something different. Unlike the proofs, they find a new route by themselves.
import server/scenarios { TestClient, wait }
import server/two_worlds { Worlds }
import ./account { signed_in }
import ./friends { Friends, dealt, make_every_move }
import ./main { play }
import ./people { invited }

with scenarios

// `kept` has the ants that Ann holds in both worlds.
data Scene { friends: Friends, admin: TestClient, kept: Text }

// Ann swaps her first three ants in one world, and her last three in the other.
fn after_secret_swap(edit worlds: Worlds) -> Scene {
  (friends, admin) = (dealt(["ann", "bo"]), signed_in("admin"))
  (ann, seen) = (friends.players[0], friends.board())
  _ = worlds.secretly_either(
    owner: ann,
    outsiders: [friends.players[1], admin],
    () => ann.post_call(Server.swapping.swap(seen.id, seen.step, seen.hand[..3])),
    () => ann.post_call(Server.swapping.swap(seen.id, seen.step, seen.hand[12..])),
  )

  // Bo fishes for her letters by trying to spell with them.
  expect friends.propose(1, seen.hand) fails _
  friends.propose(1, friends.board(1).hand[..3])
  friends.take_back(1)

  // The outsiders have a game of their own, and someone new sets a password.
  make_every_move([friends.players[1], copy admin], "bo")
  _ = invited("cy")
  Scene { friends, admin, kept: seen.hand[3..12] }
}

// These calls on Ann's game are all refused, which could give as much away as a reply.
fn Scene.pry(self, outsider: TestClient) {
  seen = @friends.board(1)
  for call in [
    Server.moves.vote(seen.id, seen.step, :approve),
    Server.absence.go_on_without(seen.id, seen.players[0].id),
    Server.lobby.leave(seen.id),
  ] {
    expect outsider.send(call) fails _
  }

  if seen.stage is :building {
    expect outsider.send(Server.endings.play_again(seen.id)) fails _
  }
}

test "neither a friend nor an admin can tell what's in a player's hand" {
  set_time_limit(5m)
  two_worlds.run(play, worlds => {
    scene = after_secret_swap(edit worlds)
    friends = scene.friends
    friends.pass(1)
    friends.propose(0, scene.kept)
    scene.pry(scene.admin)
    friends.vote(1, :reject)
    friends.pass(1)
    scene.pry(friends.players[1])

    wait(2m)
    friends.mark_away(1, absent: 0)
    friends.set_away(0, false)
  })
}

test "a hand stays secret once the game is over, and in the next one" {
  set_time_limit(5m)
  is_spanned = each(true, false)
  two_worlds.run(play, worlds => {
    scene = after_secret_swap(edit worlds)
    (friends, id) = (scene.friends, scene.friends.id)
    (ann, bo) = (friends.players[0], friends.players[1])
    friends.pass(1)
    friends.propose(0, scene.kept)
    friends.vote(1, :approve)
    if is_spanned { friends.build(overlap: 2, cost: 9) } else { friends.call_off(0) }

    expect friends.board(1).ants_across == if is_spanned { some(6) } else { none }
    for outsider in [bo, scene.admin] { scene.pry(outsider) }

    again = Server.endings.play_again(id)
    next_id = ann.send(again)
    expect bo.send(again) == next_id
    expect scene.admin.send(again) fails _
    bo.send(Server.lobby.leave(next_id))
  })
}
