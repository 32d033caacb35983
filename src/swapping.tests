import test_tabs { css }
import server/scenarios
import ../share/letters { is_vowel }
import ./friends { dealt }
import ./main { play }

with scenarios

// Returns all of the player's ants after the swap, including those that they've played.
fn after_swap(dealt_ants: [u8], played: [u8], leaving: [u8]) -> List<u8> {
  swapped = Swap { id: "", step: 0, leaving, nest: Nest() }
  after_trade(dealt_ants, swapped.trade(dealt_ants, played, line: 0))
}

fn three(ants: [u8]) -> Text { "{Char(ants[0])}, {Char(ants[1])} and {Char(ants[2])}" }

test "a swap replaces just the chosen ants, and takes the turn" with test_tabs {
  play(() => {
    friends = dealt(["ann", "bo"])
    for (overlap, cost) in [(0, 4), (1, 2)] { friends.build(overlap, cost) }
    (tab, hand) = (friends.tab(0), friends.board().hand)
    tab.click("Swap ants (2 left)")
    for position in 9..=11 { tab.click(css("dialog .hand button:nth-child({position})")) }
    tab.click(css("dialog .primary"))

    new_hand = friends.board().hand
    expect new_hand.size == 11 and new_hand != hand and letters.can_pay(new_hand, hand[..8])
    drawn = letters.without(new_hand, hand[..8])
    expect not drawn.any(ant => hand[8..].has(ant))
    expect tab.is_visible("ann swapped {three(hand[8..])} for {three(drawn)}.")
    expect tab.is_visible("bo is thinking") and friends.tab(1).is_visible("ann swapped 3 ants.")
    expect tab.count(css("dialog")) == 0
  })
}

test "a swap is of one to three ants that the player holds, in their turn" {
  play(() => {
    friends = dealt(["ann", "bo"])
    hand = friends.board().hand
    expect friends.swap(1, friends.board(1).hand[..1]) fails e
      and e.message == "It isn't your turn."
    for ants in ["", "?", hand[..4]] {
      expect friends.swap(0, ants) fails e and e.message.contains("from your own hand")
    }

    // An ant that's on the bridge can't be swapped.
    friends.build(overlap: 0, cost: 15)
    friends.pass(1)
    expect friends.swap(0, hand[..1]) fails e and e.message.contains("from your own hand")
  })
}

test "each player has two swaps" {
  play(() => {
    friends = dealt(["ann", "bo"])
    for seat in [0, 1, 0, 1] { _ = friends.swap(seat, friends.board(seat).hand[..1]) }
    expect friends.swap(0, friends.board().hand[..1]) fails e
      and e.message == "You have no swaps left."
  })
}

test "swapping vowels from a fresh hand brings only other vowels" {
  (hand, (leaving, others)) = ("AEEIOUBCDLNRSTT", each(("AEO", "IU"), ("E", "AIOU")))
  for _ in 0..120 {
    traded = after_swap(hand, played: [], leaving)
    recruits = letters.without(traded, letters.without(hand, leaving))
    expect recruits.size == leaving.size and recruits.all(ant => others.has(ant))
  }
}

type Place = Int where 0 <= it < 20

test "any swap comes as near as it can to two vowels in five" (places: List<Place>, spent: Place) {
  dealt_ants = Nest().new_hand(20)
  (played, hand) = (dealt_ants.reversed()[..spent], dealt_ants[..20 - spent])
  leaving = Set.of(places).filter_map(place => hand.get(place)).chunks(3).first() else return
  traded = after_swap(dealt_ants, played, leaving)

  kept_vowels = hand.count(is_vowel) - leaving.count(is_vowel)
  could_hold = List.filled_by(leaving.size + 1, drawn => kept_vowels + drawn)
  expect letters.without(traded, played).count(is_vowel)
    == could_hold.min_by(vowels => (F64(vowels) / F64(hand.size) - 0.4).abs())
}

test "a swap from a small hand draws the vowels that it needs" {
  (hand, leaving, vowels) = each(("BC", "BC", 1), ("CLMP", "CLM", 2), ("C", "C", 0))
  played = "AAEEIORSTTN"
  traded = after_swap(concat([played, hand]), played, leaving)
  drawn = letters.without(traded, letters.without(concat([played, hand]), leaving))
  expect drawn.size == leaving.size and drawn.count(is_vowel) == vowels
  expect not drawn.any(ant => leaving.has(ant))
}

test "the deal rounds its vowels down, and a swap rounds to the nearest" {
  (hand_size, dealt_vowels) = each((14, 5), (15, 6))
  play(() => {
    friends = dealt(["ann", "bo"], hand_size: hand_size)
    hand = friends.board().hand.into_bytes()
    expect hand.count(is_vowel) == dealt_vowels
    _ = friends.swap(0, hand.filter(ant => not is_vowel(ant))[..1].utf8_lossy())
    expect friends.board().hand.bytes.count(is_vowel) == 6
  })
}
