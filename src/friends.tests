// Helpers for scenes in which several friends play one game.
import calls { Seen }
import server/scenarios { TestClient }
import ./account { joined }
import ./board { Board }
import ./home
import ./invitations
import ./dealing
import ./lobby
import ./moves

pub data Friends { id: Text, players: List<TestClient> }

// Seats everyone in a new game, which the first of them hosts.
pub fn gathered(names: [Str]) -> Friends {
  players = names.map(name => joined(name))
  friends = Friends { id: players[0].send(Server.home.host("Creek")), players }
  for guest in friends.players[1..] {
    _ = guest.send(Server.invitations.accept(friends.board().code))
  }

  friends
}

pub fn dealt(names: [Str], gap: Int = 18, hand_size: Int = 15) -> Friends {
  friends = gathered(names)
  friends.players[0].send(Server.lobby.set_gap(friends.id, gap))
  friends.players[0].send(Server.lobby.set_hand_size(friends.id, hand_size))
  friends.deal()
  friends
}

pub fn Friends.board(self, seat: Int = 0) -> Board { @players[seat].send(Server.board.show(@id)) }

pub fn Friends.deal(self, seat: Int = 0) {
  seen = Seen.of(@board().players.map(player => player.id))
  @players[seat].send(Server.dealing.deal(@id, seen))
}

pub fn Friends.propose(self, seat: Int, word: Str) {
  @players[seat].send(Server.moves.propose(@id, @board().step, word))
}

pub fn Friends.pass(self, seat: Int) { @players[seat].send(Server.moves.pass(@id, @board().step)) }
