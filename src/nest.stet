// Where new ants come from. Common letters are in the nest several times.
import ../share/letters { is_vowel }

const all_vowels = "AAAAEEEEEEIIIOOOUU"
const all_consonants = "BBCCCDDDDFFGGGHHHJKLLLLLMMMNNNNNNPPPQRRRRRRRSSSSSSTTTTTTTVWWXYYZ"

pub type Nest { vowels: List<u8>, consonants: List<u8> }

pub fn Nest.new() -> Nest {
  Nest { vowels: shuffled(all_vowels), consonants: shuffled(all_consonants) }
}

// Hands are secret, so this doesn't use a seeded generator, which one hand could help to predict.
fn shuffled(ants: [u8]) -> List<u8> {
  var mixed = List<u8>()
  for ant in ants { mixed.insert(Random.below(mixed.size + 1), ant) }
  mixed
}

// Picks ants to join `hand`, aiming for two vowels in every five so that it can spell something.
pub fn Nest.recruits(self, hand: [u8], count: Size) -> List<u8> {
  claim result.size == count

  vowels_wanted = (hand.size + count) * 2 / 5 - hand.count(is_vowel)
  vowel_count = vowels_wanted.clamp(0, count)
  @vowels[..vowel_count] + @consonants[..count - vowel_count]
}

test "two in five of a new hand are vowels" {
  (size, vowels) = each((8, 3), (15, 6), (19, 7), (20, 8))
  expect Nest().recruits("", size).count(is_vowel) == vowels
}

test "recruits make up for what a hand lacks" {
  expect Nest().recruits("BCDFGH", 3).all(is_vowel)
  expect not Nest().recruits("AEIOU", 3).any(is_vowel)
}
