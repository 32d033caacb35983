// A proof that a player's view of a game says nothing about anyone else's letters. Nothing calls
// it.
import server/backend { Now, User }
import server/private_rows { Private }
import ./board
import ./state { Hand, State }

// Whatever hand another player is given, in any game, the user gets the same board or refusal.
pub fn other_hands_make_no_difference(
  edit db: State,
  user: User,
  now: Now,
  asked_id: Text,
  hand_key: (Text, Text),
  other_hand: Private<Hand>,
) -> ProofOnly<Bool> fails nothing {
  claim result

  (_, holder_id) = hand_key
  if holder_id == user.id { return proof_only(true) }
  before = outcome(() => board.show(user, now, db, asked_id))
  db.hands.put(hand_key, other_hand)
  after = outcome(() => board.show(user, now, db, asked_id))
  proof_only(identical(before, after))
}

type Outcome<T, E> = replied(T) | refused(E)

fn outcome<T, E>(query: fn() -> T fails E) -> Outcome<T, E> {
  :replied(query() catch failure { return :refused(failure) })
}
