import tasks
import server/scenarios { anonymous }
import ./account { joined }
import ./friends { gathered }
import ./main { play }
import ./board

with scenarios

test "a code seats a friend once, however it's typed" {
  play(() => {
    (friends, bo) = (gathered(["ann"]), joined("bo"))
    code = friends.board().code
    expect bo.send(Server.invitations.read(code))
      == Invitation { name: "Creek", host: "ann", gap: 18, offer: :free_seat }
    for typed in [copy code, code.replace("-", "").lower_ascii()] {
      expect bo.send(Server.invitations.accept(typed)) == friends.id
    }

    expect friends.board().players.map(player => player.name) == ["ann", "bo"]
  })
}

test "a seat takes an account and the right code" {
  play(() => {
    (friends, stranger) = (gathered(["ann"]), joined("mal"))
    expect anonymous().send(Server.invitations.accept(friends.board().code)) fails e
      and e.kind is :signed_out
    expect stranger.send(Server.invitations.accept(friends.id)) fails e and e.kind is :not_found
    expect stranger.send(Server.board.show(friends.id)) fails e and e.kind is :not_found
  })
}

test "nobody can try codes by the thousand, or hold up a friend by trying" {
  play(() => {
    (friends, bo, mal) = (gathered(["ann"]), joined("bo"), joined("mal"))
    (guess, began) = (Server.invitations.read("BBB-BBB-BBB"), Clock.now())
    runs = tasks.map_index(30, _ => List.filled_by(50, _ => mal.post_call(guess).status()))
    statuses = runs.flat_map(run => run)

    // That's 200 a second, after a burst of five seconds' worth.
    expect statuses.count(status => status == 404) <= 1000 + (Clock.now() - began).ms() / 5
    expect statuses.has(429)
    friends.seat(bo)
  })
}

test "three people race for the last seat, and one gets it" {
  play(() => {
    friends = gathered(["ann", "bo", "cy", "di", "ed"])
    (code, late) = (friends.board().code, ["flo", "gus", "hal"].map(name => joined(name)))
    replies = tasks.map_index(3, i => late[i].post_call(Server.invitations.accept(code)))
    expect replies.count(reply => reply.contains("Every seat in this game is taken.")) == 2
    expect friends.board().players.size == 6
  })
}
