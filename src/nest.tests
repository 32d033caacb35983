// A nest that gives these ants, in this order.
pub fn stacked(vowels: Str, consonants: Str) -> Nest {
  Nest { vowels: vowels.bytes, consonants: consonants.bytes }
}
