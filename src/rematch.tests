// Going on to another game: who hosts it, who is offered it, and who is shut out of it.
import calls
import tasks
import test_tabs { css }
import server/backend { fake_user }
import server/saved_state { fake_tx }
import server/scenarios { wait }
import ../share/setup { Setup }
import ./account { joined }
import ./endings
import ./friends { Friends, dealt }
import ./game { Game, Seat }
import ./invitations
import ./lobby
import ./main { play }
import ./state { State }

// Four friends finish a game, and Ann hosts the next. Returns both.
fn two_games() -> (Friends, Friends) {
  last = dealt(["ann", "bo", "cy", "di"], gap: 10)
  for overlap in [0, 2] { last.build(overlap, cost: 5) }
  next = Friends { ..last, id: last.play_again(0) }
  (last, next)
}

fn remove(last: Friends, next: Friends, seat: Int) {
  next.players[0].send(Server.lobby.remove_player(next.id, last.board().players[seat].id))
}

test "a friend follows the host into another game" with scenarios, test_tabs {
  play(() => {
    friends = dealt(["ann", "bo"], gap: 22)
    friends.propose(0, friends.word(overlap: 0, cost: 4))
    (ann, bo) = (friends.tab(0), friends.tab(1))
    friends.call_off(0)
    wait(2s)
    ann.click("Build another bridge")
    wait(2s)
    bo.click("Join ann's next game")
    expect bo.address() == ann.address() and bo.texts(css(".players strong")) == ["ann", "bo"]
    expect bo.count(css(".vacancy")) == 22
  })
}

test "once a game is over, friends who ask for another at once get the same one" with scenarios {
  play(() => {
    friends = dealt(["ann", "bo", "cy"], gap: 10)
    expect friends.play_again(0) fails e and e.message == "This game isn't over yet."
    for overlap in [0, 2] { friends.build(overlap, cost: 5) }

    ids = tasks.map_index(3, seat => friends.play_again(seat))
    expect ids[0] != friends.id and Set.of(ids).size == 1
  })
}

test "someone who missed the next game can start another" with scenarios, test_tabs {
  play(() => {
    friends = dealt(["ann", "bo", "cy"])
    friends.call_off(0)
    ids = [0, 1].map(seat => friends.play_again(seat))
    Friends { ..friends, id: ids[0] }.deal()
    expect friends.board(1).rematch_host == "ann"

    cy = friends.tab(2)
    expect not cy.is_visible("Join ann's next game")
    cy.click("Build another bridge")
    expect cy.texts(css(".players strong")) == ["cy"]
  })
}

test "someone who finds the next game full hosts another like it, which the rest are offered"
    with scenarios, test_tabs {
  play(() => {
    last = dealt(["Ann", "Bo", "Cy"], gap: 10, hand_size: 12)
    for overlap in [0, 2] { last.build(overlap, cost: 5) }
    full = Friends { ..last, id: last.play_again(0) }
    for name in ["di", "ed", "flo", "gus", "hal"] { full.seat(joined(name)) }

    (bo, cy) = (last.tab(1), last.tab(2))
    expect cy.is_visible("Build another bridge")
    bo.click("Build another bridge")
    wait(2s)
    cy.click("Join Bo's next game")
    next_id = last.play_again(1)
    expect bo.address() == "/games/{next_id}" and cy.address() == bo.address()

    next = Friends { ..last, id: next_id }.board(1)
    expect next.name == "Creek" and next.setup == Setup { gap: 10, hand_size: 12 }
    expect next.players.map(player => (player.name, player.is_host))
      == [("Bo", true), ("Cy", false)]
  })
}

test "removing Bo from a rematch shuts out only Bo" with scenarios, test_tabs {
  play(() => {
    (last, next) = two_games()
    first_code = next.board().code
    expect last.play_again(1) == next.id
    remove(last, next, 1)
    expect last.players[1].send(Server.invitations.accept(first_code)) fails e
      and e.kind is :not_found

    bo = last.tab(1)
    bo.click("Build another bridge")
    expect bo.texts(css(".players strong")) == ["bo"]
    expect not bo.received_text().contains(next.board().code)
    for seat in [2, 3] {
      tab = last.tab(seat)
      expect tab.is_visible("Join ann's next game")
      tab.click("Join ann's next game")
      expect tab.address() == "/games/{next.id}"
    }

    next.seat(last.players[1])
    expect next.board().players.map(player => player.name) == ["ann", "cy", "di", "bo"]
  })
}

test "a removed player's own game isn't offered, even once the rematch is dealt or over"
    with scenarios {
  play(() => {
    (last, next) = two_games()
    for seat in [1, 2] { _ = last.play_again(seat) }
    remove(last, next, 1)
    next.deal()
    is_over = each(false, true)
    if is_over { next.call_off(0) }

    _ = last.play_again(1)
    expect last.board(2).rematch_host == if is_over { none } else { some("ann") }
    expect last.board(3).rematch_host is none
  })
}

type Guest = bo | cy | di
type Move = ask_for_another | use_code | leave | be_removed

// Ann's first game has the id "1", and has been called off.
fn after_first_game() -> State {
  var db = State {}
  seats = ["ann", "bo", "cy", "di"].map(player_id => Seat { player_id })
  db.games.insert("1", Game { name: "Creek", host_id: "ann", code: "", seats, stage: :called_off })
  db
}

test "whoever comes and goes, only those who were removed need the code" (
  steps: List<(Guest, Move)>,
) {
  play_beside_model(steps)
}

test "a removed player's own games count toward their hundred a day" {
  var steps: List<(Guest, Move)> = [(:di, :use_code), (:di, :be_removed)]
  steps.grow_by(101, (:di, :ask_for_another))
  play_beside_model(steps)
}

fn play_beside_model(steps: [(Guest, Move)]) {
  var db = after_first_game(), tx = fake_tx("ann", Moment.epoch())
  var seated = Set<Text>(), removed = Set<Text>(), hosted = Map<Text, Int>()
  ann = fake_user("ann")
  next_id = endings.play_again(ann, edit db, edit tx, "1")
  for (guest, move) in steps {
    user = fake_user(guest.name)
    match move {
      :ask_for_another => {
        if not removed.has(user.id) { seated.add(user.id) }
        if seated.has(user.id) {
          expect endings.play_again(user, edit db, edit tx, "1") == next_id
        } else if hosted.get(user.id) == 100 {
          expect endings.play_again(user, edit db, edit tx, "1") fails calls.CallError(e)
            and e.message.contains("You've hosted 100 games today")
        } else {
          expect endings.play_again(user, edit db, edit tx, "1") != next_id
          hosted.get_or_insert(user.id, 0) += 1
        }
      }
      :use_code => {
        code = db.games.get(next_id)?.code else panic("there's none")
        expect invitations.accept(user, edit db, code) == next_id
        seated.add(user.id)
      }
      :leave => if seated.swap_remove(user.id) { lobby.leave(user, edit db, next_id) }
      :be_removed => if seated.swap_remove(user.id) {
        lobby.remove_player(ann, edit db, edit tx, next_id, user.id)
        removed.add(user.id)
      }
    }

    for other in Guest.all {
      expect db.games.get(next_id)?.has_player(other.name) == seated.has(other.name)
      is_welcome = seated.has(other.name) or not removed.has(other.name)
      expect endings.rematch_for(db, fake_user(other.name), "1")?.0
        == if is_welcome { some(next_id) } else { none }
    }
  }
}

test "a rematch from an older build is as open or as closed as that left it, after a removal too" {
  // That build saved the first code here, and changed only the game's at a removal.
  var db = after_first_game(), tx = fake_tx("ann", Moment.epoch())
  db.rematches.put("1", "BCD")
  (code, is_open) = each(("BCD", true), ("FGH", false))
  seats = ["ann", "bo"].map(player_id => Seat { player_id })
  db.games.insert("2", Game { name: "Creek", host_id: "ann", code, seats })

  expect (endings.rematch_for(db, fake_user("cy"), "1") is not none) == is_open
  lobby.remove_player(fake_user("ann"), edit db, edit tx, "2", "bo")
  expect (endings.rematch_for(db, fake_user("cy"), "1") is not none) == is_open
}
