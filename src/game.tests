// Whole games, played beside a model in which ants really move from hand to bridge and back.
import ./turns
import ./voting

type Few = Int where 1 <= it <= 4

type Fate = approved | rejected | taken_back

// A player keeps some of the last word's letters, and adds some of their own.
data Attempt { kept: Few, added: Few, first_ant: u8, fate: Fate }

// These have so few letters that words often overlap by more than was meant, or repeat.
const hands: List<Text> = ["ABABABAB", "AABBAACC", "CABCABBA"]

data Model {
  hands: List<Text>,
  words: List<Text> = [],
  joints: List<Int> = [],
  turn: Int = 0,
  take_backs: Int = 0,
}

fn Model.ants_left(self) -> Int { @hands.sum(hand => hand.size) }

fn Model.spell(self, attempt: Attempt) -> Text {
  (last, hand) = (@words.last() else "", @hands[@turn])
  start = Int(attempt.first_ant) % max(1, hand.size)
  "{last[max(0, last.size - attempt.kept)..]}{hand[start..].first_bytes(attempt.added)}"
}

fn Model.joint(self, word: Str) -> Int {
  last = @words.last() else return 0
  for start in 0..last.size {
    if word.starts_with(last[start..]) and word != last[start..] { return last.size - start }
  }

  0
}

// Returns the author's hand without the word's new letters, or none if the word isn't allowed.
fn Model.hand_after(self, word: Str) -> Text? {
  if word.size < 2 or @words.has(word) or (@words.size > 0 and @joint(word) == 0) { return none }
  var hand = copy @hands[@turn]
  for letter in word.bytes[@joint(word)..] {
    position = try hand.find(letter)
    hand = "{hand[..position]}{hand[position + 1..]}"
  }

  hand
}

fn play_attempt(edit game: Game, edit model: Model, attempt: Attempt) {
  (author, word) = (model.turn, model.spell(attempt))
  if model.hand_after(word) is some(rest) {
    turns.propose(edit game, "{author}", word, hands[author])
    voting.cast(edit game, "{(author + 1) % 3}", :approve)
    is_liked = attempt.fate is :approved
    if attempt.fate is :taken_back {
      _ = turns.withdraw(edit game, "{author}")
      model.take_backs += 1
      if model.take_backs < 2 { return }
    } else {
      voting.cast(edit game, "{(author + 2) % 3}", if is_liked { :approve } else { :reject })
      _ = voting.settle(edit game)
    }

    if is_liked {
      if model.words.size > 0 { model.joints.push(model.joint(word)) }
      model.words.push(word)
      model.hands[author] = rest
    }
  } else {
    expect turns.propose(edit game, "{author}", word, hands[author]) fails _
    turns.pass(edit game, "{author}")
  }

  model.turn = (author + 1) % 3
  model.take_backs = 0
}

test "hands and results match the model" (attempts: List<Attempt>, width: Few) {
  setup = Setup { gap: 7 + 3 * width, hand_size: 8 }
  seats = ["0", "1", "2"].map(player_id => Seat { player_id })
  var game = Game { name: "Creek", host_id: "0", code: "", setup, seats, stage: :building }
  var model = Model { hands }

  // The attempts are repeated so that many games reach the far bank.
  for count in 0..attempts.size * 10 {
    play_attempt(edit game, edit model, attempts[count % attempts.size])
    for seat, hand in model.hands {
      expect game.hand_of("{seat}", hands[seat]).sorted() == hand.bytes.sorted()
    }

    if 24 - model.ants_left() >= setup.gap {
      expect game.ants_across() == min(3 * model.joints.sorted()[0], model.ants_left())
      return
    }

    expect game.stage is :building and game.turn == model.turn
  }
}
