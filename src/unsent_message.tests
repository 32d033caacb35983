// A message that has been typed in the table talk, and not yet sent.
import test_tabs { BrowserTab, css }
import server/scenarios { wait }
import ./friends { Friends, gathered }
import ./lobby
import ./main { play }
import ./talk

with scenarios, test_tabs

const message = "Wait, Cy is on the way"

test "a message that's being typed at the deal stays, and can then be sent" {
  play(() => {
    friends = gathered(["Ann", "Bo"])
    bo = friends.tab(1)
    bo.type("Message", message)
    friends.deal()
    wait(2s)
    expect bo.is_visible("Ann is thinking") and bo.count(css(".lines p")) == 0
    expect bo.value("Message") == message and bo.is_focused("Message")

    bo.press("enter")
    wait(2s)
    expect bo.texts(css(".lines p")) == ["Bo: {message}"] and bo.value("Message") == ""
  })
}

fn expect_kept(tab: BrowserTab, after: Str) {
  wait(2s)
  expect (after, tab.value("Message"), tab.is_focused("Message")) == (after, message, true)
  expect not tab.has_text(css(".lines"), message)
}

type Finish = called_off_early | called_off | spanned

test "nothing that the others do clears a message, and it never reaches another game" {
  finish = each(Finish.called_off_early, :called_off, :spanned)
  play(() => {
    var friends = gathered(["Ann", "Di", "Cy", "Bo"])
    (id, ann, di, bo) = (friends.id, friends.players[0], friends.players[1], friends.tab(3))
    bo.type("Message", message)
    di.send(Server.lobby.leave(id))
    expect_kept(bo, "a guest leaving, which moves his seat")
    _ = friends.players.remove(1)
    friends.seat(di)
    expect_kept(bo, "a guest sitting down")
    ann.send(Server.lobby.remove_player(id, friends.board().players[3].id))
    expect_kept(bo, "a removal")
    ann.send(Server.lobby.set_gap(id, 10))
    ann.send(Server.lobby.set_hand_size(id, 12))
    expect_kept(bo, "the sliders")
    ann.send(Server.talk.say(id, "Ready?"))
    expect_kept(bo, "a message")

    if finish is not :called_off_early { play_around(friends, bo) }
    if finish is :spanned {
      for (overlap, cost) in [(0, 5), (2, 5)] { friends.build_without_bo(overlap, cost) }
    } else {
      friends.call_off(0)
    }

    expect_kept(bo, "the ending")
    next_id = friends.play_again(0)
    expect_kept(bo, "an offer of another game")

    bo.click("Join Ann's next game")
    expect bo.address() == "/games/{next_id}" and bo.value("Message") == ""
    expect not bo.screen().contains(message)
    bo.reload()
    expect bo.value("Message") == "" and not bo.screen().contains(message)
  })
}

// Ann and Cy make each kind of move, and go on without Bo, who is still typing.
fn play_around(friends: Friends, bo: BrowserTab) {
  friends.deal()
  expect_kept(bo, "the deal")
  _ = friends.swap(0, friends.board().hand[..1])
  expect_kept(bo, "a swap")
  friends.pass(1)
  expect_kept(bo, "a pass, which leaves him the turn")
  wait(2m)
  friends.mark_away(0, absent: 2)
  expect_kept(bo, "being skipped")

  friends.propose(0, friends.word(overlap: 0, cost: 3))
  expect_kept(bo, "a proposal")
  friends.set_away(1, true)
  expect_kept(bo, "a stalled vote")
  friends.take_back(0)
  friends.set_away(1, false)
  expect_kept(bo, "a take-back and a return")
  friends.build_without_bo(overlap: 0, cost: 3)
  expect_kept(bo, "a word being laid")
  friends.propose_take_down(1)
  friends.vote(0, :approve)
  expect_kept(bo, "a take-down")
  friends.set_away(0, true)
  friends.call_off(1)
  expect_kept(bo, "an ask to call off")
  friends.set_away(0, false)
}

fn Friends.build_without_bo(self, overlap: Int, cost: Int) {
  author = @board().turn
  @propose(author, @word(overlap, cost))
  @vote(1 - author, :approve)
}
