// Hands of letter ants, in which a letter can occur several times and the order doesn't matter.

pub fn count_of(letters: [u8], letter: u8) -> Int {
  // The code and the claims below both call this, so it's held to the standard library's count.
  claim result == letters.count_of(letter)

  letters.count(other => other == letter)
}

// Removes one ant from `letters` for each that's in `taken`, as far as there are any.
pub fn without(letters: [u8], taken: [u8]) -> List<u8> {
  claim every letter: u8 {
    count_of(result, letter) == max(0, count_of(letters, letter) - count_of(taken, letter))
  }

  claim if can_pay(letters, taken) { result.size == letters.size - taken.size }
  claim if can_pay(letters, taken) {
    result.count(is_vowel) == letters.count(is_vowel) - taken.count(is_vowel)
  }

  var rest: List<u8> = copy letters
  for ant in taken {
    if rest.find(ant) is some(position) { _ = rest.remove(position) }
  }

  rest
}

// Whether the hand has an ant of its own for each of the letters.
pub fn can_pay(hand: [u8], cost: [u8]) -> Bool {
  claim result == every letter: u8 { count_of(cost, letter) <= count_of(hand, letter) }
  claim if result { cost.size <= hand.size }

  proof fewer_of_each_is_fewer(hand, cost)
  cost.all(ant => count_of(cost, ant) <= count_of(hand, ant))
}

proof fn fewer_of_each_is_fewer(more: [u8], fewer: [u8]) {
  claim if every letter: u8 {
    fewer.count(ant => ant == letter) <= more.count(ant => ant == letter)
  } {
    fewer.size <= more.size
  }

  last = fewer.last() else return
  prove fewer.count(ant => ant == last) > 0
  position = more.find(last) else return
  fewer_of_each_is_fewer(more.without(position), fewer[..fewer.size - 1])
}

pub fn is_vowel(letter: u8) -> Bool { letter is 'A' | 'E' | 'I' | 'O' | 'U' }

expect without("BANANA", "NAAZ") == "BNA".bytes
expect can_pay("LEVER", "EEL")
expect not can_pay("LOVER", "EEL")
expect can_pay("", "") and not can_pay("", "A")
