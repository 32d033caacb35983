// A game, as it's saved. All of its players may know everything that's here.
import time
import server/store
import ../share/crossing
import ../share/letters
import ../share/setup { GameName, Setup, swaps_per_game }
import ./counting
import ./rules/terms

// How long a player may keep the others waiting before they can go on without them.
const patience = 2m

pub type Stage = gathering | building | spanned | called_off

pub data Seat { player_id: Text, swaps_left: Size = swaps_per_game }

// The first `overlap` letters are shared with the word before, and its author paid for the rest.
pub data Word { text: Text, author_id: Text, overlap: Size } where overlap < text.size

pub fn Word.cost(self) -> List<u8> { @text.bytes[@overlap..] }

// A take-down is always of the bridge's last word.
pub type Motion = lay(Word) | take_down

pub fn Motion.noun(self) -> Str {
  if self is :take_down { "proposal" } else { "word" }
}

// What a player has put to the group's vote. Nobody lays a word for someone else.
pub data Proposal { proposer_id: Text, motion: Motion }
  where if motion is :lay(word) { word.author_id == proposer_id } else { true }

pub Proposal is store.Row {
  version = 2

  // Older builds saved just the word.
  fn upgrade(take old: Word) -> Proposal { Proposal.to_lay(old) }
}

pub fn Proposal.to_lay(take word: Word) -> Proposal {
  Proposal { proposer_id: word.author_id, motion: :lay(word) }
}

pub type Vote = approve | reject

pub data Game {
  name: GameName,
  host_id: Text,
  hosted_on: time.Date? = none,  // in UTC. Games from older builds have none.
  code: Text,                    // Whoever has this can take a seat.
  setup: Setup = Setup {},
  seats: List<Seat>,        // in the order of play
  away: Set<Text> = Set(),  // Turns and votes go on without these players.
  stage: Stage = :gathering,
  bridge: List<Word> = [],
  fallen: List<Word> = [],         // These were taken down, and their ants are in the water.
  proposal: Proposal? = none,      // This is waiting for the group's approval.
  votes: Map<Text, Vote> = Map(),  // by player, on the latest proposal
  turn: Int = 0,                   // a position in `seats`
  has_taken_back: Bool = false,    // whether a proposal has been taken back in this turn
  has_taken_down: Bool = false,    // whether a word has come down in this turn

  // This goes up whenever the turn or the proposal changes, so that a late move can be refused.
  step: Int = 0,
  last_move_at: Moment = Moment.epoch(),
  came_back_at: Map<Text, Moment> = Map(),  // by player, for those who have been away
  asking_to_end: Set<Text> = Set(),         // the guests who want the game called off
  removed: Set<Text> = Set(),               // These players only get a seat again by the code.

  // An earlier game goes on knowing its rematch by this, once a removal has changed the code.
  first_code: Text? = none,
}

pub fn Game.has_player(self, id: Str) -> Bool {
  claim result == terms.is_seated(self, id)

  @seats.any(seat => seat.player_id == id)
}

pub fn Game.shuts_out(self, id: Str) -> Bool {
  claim result == terms.is_shut_out(self, id)

  @removed.has(id) and not @has_player(id)
}

pub fn Game.seat_of(self, id: Str) -> Int? { @seats.find_where(seat => seat.player_id == id) }

pub fn Game.is_over(self) -> Bool { @stage is :spanned | :called_off }

pub fn Game.is_turn_of(self, id: Str) -> Bool {
  claim result == terms.has_turn(self, id)

  @seats.get(@turn)?.player_id == id
}

// The player's ants that are in the bridge, in the water or in the word that's being voted on.
pub fn Game.played_by(self, id: Str) -> List<u8> {
  claim every letter: u8 { terms.tally(result, letter) == terms.spent(self, id, letter) }
  claim result.size == @setup.hand_size - terms.ants_held(self, id)

  gone = paid_for(@bridge, id) + paid_for(@fallen, id)
  if @proposal?.motion is some(:lay(word)) and word.author_id == id { return gone + word.cost() }
  gone
}

// The ants that the player paid for any of these words.
fn paid_for(words: [Word], id: Str) -> List<u8> {
  claim every letter: u8 {
    terms.tally(result, letter) == words.sum(word => terms.letter_price(word, id, letter))
  }

  claim result.size == words.sum(word => terms.total_price(word, id))

  ants = words.filter(word => word.author_id == id).flat_map(word => word.cost())
  proof counting.sizes_add_up(words, id)
  prove every letter: u8 {
    terms.tally(ants, letter) == words.sum(word => terms.letter_price(word, id, letter))
  } by {
    counting.costs_add_up(words, id, letter)
  }

  ants
}

// What the player still holds of the ants that they were dealt.
pub fn Game.hand_of(self, id: Str, dealt: [u8]) -> List<u8> {
  claim every letter: u8 {
    terms.tally(result, letter)
      == max(0, terms.tally(dealt, letter) - terms.spent(self, id, letter))
  }

  // So the ants that the result counts are really in the hand.
  claim if dealt.size == @setup.hand_size and letters.can_pay(dealt, @played_by(id)) {
    result.size == terms.ants_held(self, id)
  }

  letters.without(dealt, @played_by(id))
}

pub fn Game.ants_held_by(self, id: Str) -> Int {
  claim result == terms.ants_held(self, id)

  @setup.hand_size - @played_by(id).size
}

// The word that the motion would lay or take down.
pub fn Game.subject_of(self, motion: Motion) -> Word {
  match motion {
    :lay(word) => word
    :take_down => @bridge.last() else panic("a take-down is only proposed of a standing word")
  }
}

// A vote still counts if its voter has gone away since.
pub fn Game.voters(self, proposal: Proposal) -> List<Seat> {
  @seats.filter(seat => {
    id = seat.player_id
    id != proposal.proposer_id and (@votes.has(id) or not @away.has(id))
  })
}

// Whether this player owes the table a move or a vote.
pub fn Game.is_waiting_for(self, id: Str) -> Bool {
  claim result == terms.is_awaited(self, id)

  if @stage is not :building or @away.has(id) { return false }
  open = @proposal else return @is_turn_of(id)
  @voters(open).any(seat => seat.player_id == id) and not @votes.has(id)
}

// Whether it's this player's move. A vote with no voter needs any of those who could come back.
pub fn Game.needs(self, id: Str) -> Bool {
  claim result == terms.is_needed(self, id)

  if @stage is :building and @proposal is some(open) and @voters(open).is_empty() {
    return @has_player(id) and id != open.proposer_id
  }

  @is_waiting_for(id)
}

pub fn Game.is_held_up_by(self, id: Str, now: Moment) -> Bool {
  claim result == terms.is_overdue(self, id, now)

  since = max(@last_move_at, @came_back_at.get(id) else @last_move_at)
  @is_waiting_for(id) and now - since >= patience
}

// A game gets on by the deal, a move, or someone's first vote on a proposal. A change of mind, a
// coming or a going only counts if it closes the vote or moves the turn.
pub fn Game.has_got_on_since(self, earlier: Game) -> Bool {
  is_deal = earlier.stage is :gathering and @stage is :building
  is_deal or @step != earlier.step or @votes.size > earlier.votes.size
}

// How many guests it takes to call the game off without its host.
pub fn Game.asks_needed(self) -> Int {
  claim result == terms.count_guests(self) / 2 + 1

  @guests().size / 2 + 1
}

pub fn Game.has_enough_asks(self) -> Bool {
  claim result == terms.most_guests_ask_to_end(self)

  @guests().count(seat => @asking_to_end.has(seat.player_id)) >= @asks_needed()
}

fn Game.guests(self) -> List<Seat> { @seats.filter(seat => seat.player_id != @host_id) }

// Shared letters count once, so this is also the number of ants in the bridge.
pub fn Game.bridge_length(self) -> Int { @bridge.sum(word => word.text.size - word.overlap) }

pub fn Game.fallen_ants(self) -> Int { @fallen.sum(word => word.text.size - word.overlap) }

pub fn Game.is_across(self) -> Bool {
  claim result == terms.reaches_far_bank(self)

  @bridge_length() >= @setup.gap
}

// The game's result, once the gap is spanned. Each word after the first makes a joint.
pub fn Game.ants_across(self) -> Int? {
  claim terms.reports_result(self, result)

  if @stage is not :spanned { return none }
  ants_left = @seats.sum(seat => @ants_held_by(seat.player_id))
  crossing.ants_across(@bridge[1..].map(word => word.overlap), ants_left)
}
