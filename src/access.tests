import server/access_test { Customer }
import server/scenarios { TestClient, anonymous, wait }
import server/two_worlds
import ./account { joined, signed_in }
import ./friends { Friends, dealt }
import ./main { play }
import ./people { invited }
import ./swapping
import ./home
import ./lobby
import ./moves
import ./absence
import ./endings

// This fails if a stranger can see or change a game, or if a player can use what's only for staff.
// It finds each export by itself.
test "each route keeps users apart" with scenarios {
  set_time_limit(5m)
  access_test.run(play, set_up_users, [
    :shared("/_calls/account/join"),
    :shared("/_calls/reset/*"),

    // An invitation works for whoever has its code.
    :shared("/_calls/invitations/*"),
    :grants_access("/_calls/invitations/accept"),
  ])
}

// These play a scene twice, changing only a secret, and fail if any route then sends an outsider
// something different.
test "neither a friend nor an admin can tell what's in a player's hand" with scenarios {
  set_time_limit(5m)
  two_worlds.run(play, worlds => {
    friends = dealt(["ann", "bo"])
    (ann, seen) = (friends.players[0], friends.board())
    _ = worlds.secretly_either(
      owner: ann,
      outsiders: [friends.players[1], signed_in("admin")],
      () => ann.post_call(Server.swapping.swap(seen.id, seen.step, seen.hand[..3])),
      () => ann.post_call(Server.swapping.swap(seen.id, seen.step, seen.hand[12..])),
    )

    // Bo fishes for her letters by trying to spell with them.
    expect friends.propose(1, seen.hand) fails _
    friends.propose(1, friends.board(1).hand[..3])
    friends.players[1].send(Server.moves.withdraw(friends.id, friends.board(1).step))
  })
}

test "only staff can tell what a member's email address is" with scenarios {
  set_time_limit(5m)
  two_worlds.run(play, worlds => {
    (admin, (bo, _)) = (signed_in("admin"), invited("bo"))
    _ = worlds.secretly_either(
      owner: admin,
      outsiders: [bo, anonymous()],
      () => admin.post_call(Server.people.invite("Ann", "ann@example.com", :member)),
      () => admin.post_call(Server.people.invite("Ann", "amy@example.com", :member)),
    )
  })
}

// List what a lower role may use after `except`, so that a route that's added later is refused too.
const only_for_admins = """
  /_calls/people/* except /_calls/people/list /_calls/people/invite /_calls/people/withdraw
  /_calls/people/set_disabled
  """

// This is called for each of two users, on one server. If the test can't make an export work, it
// prints a line to add here, and a release waits for that.
fn set_up_users(name: Str) -> Customer {
  (user, signed_out, admin) = (joined(name), joined("old-{name}"), signed_in("admin"))
  expect signed_out.post("/_calls/sign_out", "").status() == 204
  ((clerk, _), (leaver, leaver_id)) =
    (invited("clerk-{name}", :staff), invited("left-{name}", :staff))
  friend = joined("friend-{name}")
  make_every_move([copy user, copy friend], name)
  Customer {
    people: [user, friend],
    staff: [copy admin, copy clerk],  // They may see every user's data.
    staff_only: ["/_calls/people/*"],
    refused: [(signed_out, "/_calls/account/my_name"), (clerk, only_for_admins)],
    leavers: [(leaver, admin.new_call(Server.people.set_disabled(leaver_id, true)))],
  }
}

// The test can't guess its way through a game, so this shows it a call that works for each route.
fn make_every_move(players: List<TestClient>, name: Str) {
  (host, guest) = (players[0], players[1])
  id = host.send(Server.home.host("{name} creek"))
  friends = Friends { id, players }

  friends.seat(guest)
  guest.send(Server.lobby.leave(id))
  friends.seat(guest)
  guest_id = friends.board().players[1].id
  host.send(Server.lobby.remove_player(id, guest_id))
  friends.seat(guest)
  friends.deal()

  friends.propose(0, friends.word(overlap: 0, cost: 3))
  host.send(Server.moves.withdraw(id, friends.board().step))
  friends.build(overlap: 0, cost: 3)
  friends.pass(1)
  host.send(Server.swapping.swap(id, friends.board().step, friends.board().hand[..1]))
  wait(2m)
  host.send(Server.absence.go_on_without(id, guest_id))
  guest.send(Server.absence.set_away(id, false))
  host.send(Server.endings.call_off(id))
  _ = host.send(Server.endings.play_again(id))
}
