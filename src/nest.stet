// Where new ants come from. Common letters are in the nest several times.
import ../share/letters { is_vowel }
import ./rules/terms { imbalance, vowels_in }

const all_vowels = "AAAAEEEEEEIIIOOOUU"
const all_consonants = "BBCCCDDDDFFGGGHHHJKLLLLLMMMNNNNNNPPPQRRRRRRRSSSSSSTTTTTTTVWWXYYZ"

pub type Nest { vowels: List<u8>, consonants: List<u8> }
  claim every ant in @vowels { is_vowel(ant) }
  claim every ant in @consonants { not is_vowel(ant) }

pub fn Nest.new() -> Nest {
  Nest { vowels: shuffled(all_vowels), consonants: shuffled(all_consonants) }
}

// Hands are secret, so this doesn't use a seeded generator, which one hand could help to predict.
fn shuffled(ants: [u8]) -> List<u8> {
  var mixed = List<u8>()
  for ant in ants { mixed.insert(Random.below(mixed.size + 1), ant) }
  mixed
}

// A swap gives up three letters at most, which leaves at least five of each kind to draw from.
pub fn Nest.without(self, unwanted: [u8]) -> Nest {
  Nest {
    vowels: @vowels.filter(ant => not unwanted.has(ant)),
    consonants: @consonants.filter(ant => not unwanted.has(ant)),
  }
}

// Two vowels in every five let a hand spell something. The deal rounds that down.
pub fn Nest.new_hand(self, size: Size) -> List<u8> {
  claim result.size == size

  @draw(size, vowel_count: two_in_five(size, :down))
}

// Picks ants to join `hand`, aiming for the whole number of vowels that's nearest to two in five.
pub fn Nest.recruits(self, hand: [u8], count: Size) -> List<u8> {
  claim result.size == count
  claim every ant in result { @vowels.has(ant) or @consonants.has(ant) }
  claim every other in 0..=count {
    spec size = hand.size + count
    imbalance(vowels_in(hand) + vowels_in(result), size) <= imbalance(vowels_in(hand) + other, size)
  }

  vowels_wanted = two_in_five(hand.size + count, :half_up) - hand.count(is_vowel)
  @draw(count, vowel_count: vowels_wanted.clamp(0, count))
}

fn two_in_five(size: Size, rounding: Round) -> Size { size.mul_div(2, 5, rounding) else never }

fn Nest.draw(self, count: Size, vowel_count: Size) -> List<u8> {
  claim vowels_in(result) == vowel_count

  @vowels[..vowel_count] + @consonants[..count - vowel_count]
}

test "two in five of a new hand are vowels" {
  (size, vowels) = each((8, 3), (14, 5), (15, 6), (19, 7), (20, 8))
  expect Nest().new_hand(size).count(is_vowel) == vowels
}

test "recruits make up for what a hand lacks" {
  expect Nest().recruits("BCDFGH", 3).all(is_vowel)
  expect not Nest().recruits("AEIOU", 3).any(is_vowel)
}

test "there are three vowels to draw, even without the commonest three" {
  expect Nest().without("AEI").recruits("BCDFGH", 3).all(ant => ant is 'O' | 'U')
}
