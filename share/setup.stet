// A game's limits, and what its host chooses. A form shows the message that follows each `where`.

pub const min_players = 2
pub const max_players = 6

pub const min_gap = 10
pub const max_gap = 40

pub const min_hand_size = 8
pub const max_hand_size = 20

pub const swaps_per_game = 2
pub const max_swap_size = 3

pub type GameName = Text
  where not it.is_blank() and it.char_count() <= 40, "Enter a name of up to 40 characters."

// The gap is measured in ants.
pub type Gap = Int where min_gap <= it <= max_gap, "Choose a gap of 10 to 40 ants."

pub type HandSize = Int where min_hand_size <= it <= max_hand_size, "Choose a hand of 8 to 20 ants."

pub data Setup { gap: Gap = 18, hand_size: HandSize = 15 }

pub fn Setup.why_not_ready(self, player_count: Int) -> Str? {
  if player_count < min_players { return "You need at least one friend to approve your words." }
  if player_count * @hand_size <= @gap {
    return "The gap is too wide for these ants, so none would be left to cross."
  }

  none
}
