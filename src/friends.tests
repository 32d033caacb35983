// Helpers for scenes in which several friends play one game.
import calls { Seen }
import test_tabs { BrowserTab, css }
import server/scenarios { TestClient, wait }
import ../share/letters
import ../share/words
import ./absence
import ./account { joined }
import ./board { Board }
import ./endings
import ./game { Vote }
import ./home
import ./invitations
import ./dealing { Lineup }
import ./lobby
import ./moves
import ./swapping

pub data Friends { id: Text, players: List<TestClient> }

// Seats everyone in a new game, which the first of them hosts.
pub fn gathered(names: [Str]) -> Friends { gathered_at("Creek", names.map(name => joined(name))) }

pub fn gathered_at(game_name: Str, players: List<TestClient>) -> Friends {
  friends = Friends { id: players[0].send(Server.home.host(game_name)), players }
  for guest in friends.players[1..] { friends.seat(guest) }

  friends
}

pub fn dealt(names: [Str], gap: Int = 18, hand_size: Int = 15) -> Friends {
  friends = gathered(names)
  friends.players[0].send(Server.lobby.set_gap(friends.id, gap))
  friends.players[0].send(Server.lobby.set_hand_size(friends.id, hand_size))
  friends.deal()
  friends
}

// The second word has made a joint of one letter, and it's the next player's turn.
pub fn weak_start(names: [Str]) -> Friends {
  friends = dealt(names)
  for (overlap, cost) in [(0, 5), (1, 4)] { friends.build(overlap, cost) }
  friends
}

pub fn Friends.board(self, seat: Int = 0) -> Board { @players[seat].send(Server.board.show(@id)) }

pub fn Friends.seat(self, guest: TestClient) {
  _ = guest.send(Server.invitations.accept(@board().code))
}

pub fn Friends.tab(self, seat: Int) -> BrowserTab { @players[seat].open_tab("/games/{@id}") }

pub fn letters_in(tab: BrowserTab, selector: Str) -> Text { tab.texts(css(selector)).join("") }

pub fn Friends.lineup(self) -> Lineup {
  board = @board()
  Lineup { player_ids: board.players.map(player => player.id), setup: board.setup }
}

pub fn Friends.deal(self, seat: Int = 0) {
  @players[seat].send(Server.dealing.deal(@id, Seen.of(@lineup())))
}

pub fn Friends.propose(self, seat: Int, word: Str) {
  @players[seat].send(Server.moves.propose(@id, @board().step, word))
}

pub fn Friends.propose_take_down(self, seat: Int) {
  @players[seat].send(Server.moves.propose_take_down(@id, @board().step))
}

pub fn Friends.pass(self, seat: Int) { @players[seat].send(Server.moves.pass(@id, @board().step)) }

pub fn Friends.take_back(self, seat: Int) {
  @players[seat].send(Server.moves.withdraw(@id, @board().step))
}

pub fn Friends.vote(self, seat: Int, vote: Vote) {
  @players[seat].send(Server.moves.vote(@id, @board().step, vote))
}

// Returns the ants that joined the hand, in alphabetical order.
pub fn Friends.swap(self, seat: Int, ants: Str) -> Text {
  seen = @board(seat)
  @players[seat].send(Server.swapping.swap(@id, seen.step, ants))
  letters.without(@board(seat).hand, letters.without(seen.hand, ants)).utf8_lossy()
}

pub fn Friends.set_away(self, seat: Int, is_away: Bool) {
  @players[seat].send(Server.absence.set_away(@id, is_away))
}

pub fn Friends.mark_away(self, seat: Int, absent: Int) {
  @players[seat].send(Server.absence.go_on_without(@id, @board(seat).players[absent].id))
}

pub fn Friends.call_off(self, seat: Int) { @players[seat].send(Server.endings.call_off(@id)) }

pub fn Friends.take_back_ask(self, seat: Int) {
  @players[seat].send(Server.endings.take_back_ask(@id))
}

// Returns the next game's id.
pub fn Friends.play_again(self, seat: Int) -> Text {
  @players[seat].send(Server.endings.play_again(@id))
}

// Hands are random, so this makes up a word that has the given shape for whoever's turn it is.
pub fn Friends.word(self, overlap: Int, cost: Int) -> Text {
  board = @board(@board().turn)
  previous = board.bridge.last()?.text else ""
  for start in 0..=board.hand.size - cost {
    word = "{previous[previous.size - overlap..]}{board.hand[start..start + cost]}"
    if words.overlap(previous, word) == overlap { return word }
  }

  panic("this hand has no such word")
}

// Plays a word, and has it approved.
pub fn Friends.build(self, overlap: Int, cost: Int) {
  @propose(@board().turn, @word(overlap, cost))
  @approve()
}

// Whoever's turn it is has the last word taken down.
pub fn Friends.take_down(self) {
  @propose_take_down(@board().turn)
  @approve()
}

// The next players approve the proposal until it passes.
pub fn Friends.approve(self) {
  var seat = @board().turn
  while @board().proposal is not none {
    seat = (seat + 1) % @players.size
    @vote(seat, :approve)
  }
}

// The tests that try every route can't guess their way through a game, so this shows them a call
// that works for each.
pub fn make_every_move(players: List<TestClient>, name: Str) {
  (host, guest) = (players[0], players[1])
  id = host.send(Server.home.host("{name} creek"))
  friends = Friends { id, players }

  friends.seat(guest)
  guest.send(Server.lobby.leave(id))
  friends.seat(guest)
  host.send(Server.lobby.remove_player(id, friends.board().players[1].id))
  friends.seat(guest)
  host.send(Server.lobby.set_gap(id, 20))
  host.send(Server.lobby.set_hand_size(id, 12))
  friends.deal()

  friends.propose(0, friends.word(overlap: 0, cost: 3))
  friends.take_back(0)
  friends.build(overlap: 0, cost: 3)
  friends.take_down()
  friends.pass(1)
  _ = friends.swap(0, friends.board().hand[..1])
  wait(2m)
  friends.mark_away(0, absent: 1)
  friends.set_away(1, false)
  friends.take_back_ask(1)
  friends.call_off(0)
  _ = friends.play_again(0)
}
