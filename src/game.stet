// A game, as it's saved. All of its players may know everything that's here.
import ../share/setup { GameName, Setup }

pub type Stage = gathering | building | spanned | called_off

pub data Seat { player_id: Text }

pub data Game {
  name: GameName,
  host_id: Text,
  code: Text,  // Whoever has this can take a seat.
  setup: Setup = Setup {},
  seats: List<Seat>,  // in the order of play
  stage: Stage = :gathering,
}

pub fn Game.has_player(self, id: Str) -> Bool { @seats.any(seat => seat.player_id == id) }

pub fn Game.seat_of(self, id: Str) -> Int? { @seats.find_where(seat => seat.player_id == id) }
