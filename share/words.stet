// How a word joins the bridge. The page asks this as a player types, and the server asks again.
import ./letters

pub const min_word_size = 2
pub const max_word_size = 20

pub fn tidy(typed: Str) -> Text { typed.trim().upper_ascii() }

// The most letters that end `previous` and begin `word`, leaving the word at least one of its own.
pub fn overlap(previous: [u8], word: [u8]) -> Size {
  claim result == 0 or result < word.size
  claim previous.ends_with(word[..result])
  claim every longer in result + 1..word.size { not previous.ends_with(word[..longer]) }

  for size in reverse 1..word.size {
    if previous.ends_with(word[..size]) { return size }
  }

  0
}

// How far `word` overlaps the end of the bridge. The first word overlaps nothing.
pub fn overlap_after(bridge: [Text], word: Str) -> Size {
  if bridge.last() is some(previous) { overlap(previous, word) } else { 0 }
}

pub type Flaw =
  | not_letters
  | wrong_size
  | spans_alone
  | no_overlap(previous: Text)
  | repeated
  | missing_ants(List<u8>)

// Says why `word` can't follow the words of `bridge`, or returns none if it can.
pub fn flaw(word: Str, bridge: [Text], gap: Int, hand: [u8]) -> Flaw? {
  if not word.bytes.all(letter => letter is 'A'..='Z') { return :not_letters }
  if word.size < min_word_size or word.size > max_word_size { return :wrong_size }

  shared = overlap_after(bridge, word)
  if bridge.last() is some(previous) {
    if shared == 0 { return :no_overlap(previous) }
  } else if word.size >= gap {
    return :spans_alone
  }

  if bridge.has(word) { return :repeated }
  cost = word.bytes[shared..]
  if not letters.can_pay(hand, cost) { return :missing_ants(letters.without(cost, hand)) }
  none
}

pub fn Flaw.message(self) -> Text {
  match self {
    :not_letters => "Ants only carry the letters A to Z."
    :wrong_size => "A word has {min_word_size} to {max_word_size} letters."
    :spans_alone => "A bridge needs a joint, so the first word has to be shorter than the gap."
    :no_overlap(previous) => "Begin with the last letters of {previous}, and add at least one."
    :repeated => "That word is on the bridge already."
    :missing_ants(ants) => "You're short of ants: {ants.map(ant => "{Char(ant)}").join(", ")}."
  }
}
