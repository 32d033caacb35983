// Whole games, played beside a model in which ants really move between hand, bridge and water.
import ./turns
import ./voting

type Few = Int where 1 <= it <= 4

type Fate = approved | rejected | taken_back

// A player keeps some of the last word's letters, and adds some of their own.
data Attempt { kept: Few, added: Few, first_ant: u8, fate: Fate }

type Move = word(Attempt) | take_down(Fate)

// These have so few letters that words often overlap by more than was meant, or repeat.
const hands: List<Text> = ["ABABABAB", "AABBAACC", "CABCABBA"]

data Model {
  hands: List<Text>,
  words: List<Text> = [],
  costs: List<Int> = [],
  joints: List<Int> = [],
  water: List<Text> = [],
  turn: Int = 0,
  take_backs: Int = 0,
  take_downs: Int = 0,
}

fn Model.ants_left(self) -> Int { @hands.sum(hand => hand.size) }

fn Model.spell(self, attempt: Attempt) -> Text {
  (last, hand) = (@words.last() else "", @hands[@turn])
  start = Int(attempt.first_ant) % max(1, hand.size)
  "{last[max(0, last.size - attempt.kept)..]}{hand[start..].first_bytes(attempt.added)}"
}

fn Model.joint(self, word: Str) -> Int {
  last = @words.last() else return 0
  for start in 0..last.size {
    if word.starts_with(last[start..]) and word != last[start..] { return last.size - start }
  }

  0
}

// Returns the author's hand without the word's new letters, or none if the word isn't allowed.
fn Model.hand_after(self, word: Str) -> Text? {
  if word.size < 2 or @words.has(word) or (@words.size > 0 and @joint(word) == 0) { return none }
  var hand = copy @hands[@turn]
  for letter in word.bytes[@joint(word)..] {
    position = try hand.find(letter)
    hand = "{hand[..position]}{hand[position + 1..]}"
  }

  hand
}

// The hands have to outnumber what the gap would take without the last word.
fn Model.may_take_down(self, gap: Int) -> Bool {
  if @words.is_empty() or @take_downs > 0 { return false }
  @ants_left() > gap - @costs[..@costs.size - 1].sum()
}

fn Model.end_turn(edit self) {
  @turn = (@turn + 1) % 3
  @take_backs = 0
  @take_downs = 0
}

// Takes an open proposal to its fate, and returns whether it passed.
fn decide(edit game: Game, edit model: Model, fate: Fate) -> Bool {
  voting.cast(edit game, "{(model.turn + 1) % 3}", :approve)
  if fate is :taken_back {
    _ = turns.withdraw(edit game, "{model.turn}")
    model.take_backs += 1
    if model.take_backs == 2 { model.end_turn() }
    return false
  }

  voting.cast(
    edit game,
    "{(model.turn + 2) % 3}",
    if fate is :approved { :approve } else { :reject },
  )
  _ = voting.settle(edit game)
  if fate is :rejected { model.end_turn() }
  fate is :approved
}

fn try_word(edit game: Game, edit model: Model, attempt: Attempt) {
  (author, word) = (model.turn, model.spell(attempt))
  rest = model.hand_after(word) else {
    expect turns.propose(edit game, "{author}", word, hands[author]) fails _
    turns.pass(edit game, "{author}")
    return model.end_turn()
  }

  turns.propose(edit game, "{author}", word, hands[author])
  if not decide(edit game, edit model, attempt.fate) { return }
  if model.words.size > 0 { model.joints.push(model.joint(word)) }
  model.words.push(word)
  model.costs.push(model.hands[author].size - rest.size)
  model.hands[author] = rest
  model.end_turn()
}

fn try_take_down(edit game: Game, edit model: Model, fate: Fate) {
  if not model.may_take_down(game.setup.gap) {
    expect turns.propose_take_down(edit game, "{model.turn}") fails _
    return
  }

  turns.propose_take_down(edit game, "{model.turn}")
  if not decide(edit game, edit model, fate) { return }
  model.water.push(model.words.pop() else panic("there's none"))
  _ = model.costs.pop()
  _ = model.joints.pop()
  model.take_downs += 1
}

test "hands and results match the model" (attempts: List<Attempt>, width: Few) {
  play_beside_model(attempts.map(attempt => Move.word(attempt)), width)
}

test "they still match when words are taken down" (moves: List<Move>, width: Few) {
  play_beside_model(moves, width)
}

fn play_beside_model(moves: [Move], width: Few) {
  setup = Setup { gap: 7 + 3 * width, hand_size: 8 }
  seats = ["0", "1", "2"].map(player_id => Seat { player_id })
  var game = Game { name: "Creek", host_id: "0", code: "", setup, seats, stage: :building }
  var model = Model { hands }

  // The moves are repeated so that many games reach the far bank.
  for count in 0..moves.size * 10 {
    match moves[count % moves.size] {
      :word(attempt) => try_word(edit game, edit model, attempt)
      :take_down(fate) => try_take_down(edit game, edit model, fate)
    }

    expect game.bridge.map(word => word.text) == model.words
    expect game.fallen.map(word => word.text) == model.water
    for seat, hand in model.hands {
      expect game.hand_of("{seat}", hands[seat]).sorted() == hand.bytes.sorted()
    }

    if model.costs.sum() >= setup.gap {
      expect game.ants_across() == min(3 * model.joints.sorted()[0], model.ants_left())
      return
    }

    expect game.stage is :building and game.turn == model.turn
  }
}
