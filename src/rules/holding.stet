// How a hand may change, and how it's tied to the words that its owner has played.
import server/private_rows { Private }
import server/saved_state { Tx }
import /share/letters
import ../game { Game }
import ../state { Hand, State }
import ./terms { all_edits, is_seated, may_move }

pub fn keep_rules(before: State, after: State, edit tx: Tx) {
  actor = tx.user_id
  own_hand = after.hands.all_changes(before.hands, ((id, player_id), old_hand, new_hand) => {
    may_write = if old_hand is none { is_dealer(before, id, actor) } else { player_id == actor }
    may_write and new_hand?.owner == player_id
  })

  kept_hands = tx.keeps_rule("once a hand is dealt, only its owner changes it", own_hand)
  proved require kept_hands

  is_drawn = after.hands.all_changes(before.hands, ((id, player_id), old_hand, _) => {
    (some(was), some(now)) = (before.games.get(id), after.games.get(id)) else return false
    if old_hand is not none { return spends_a_swap(was, now, actor) }
    now.stage is :building and is_seated(now, player_id)
  })

  kept_draws = tx.keeps_rule("new ants only come by the deal, or by spending a swap", is_drawn)
  proved require kept_draws

  deals_all_in = after.games.all_changes(before.games, (id, old_game, new_game) => {
    (some(was), some(now)) = (old_game, new_game) else return true
    is_deal = was.stage is :gathering and now.stage is :building
    not is_deal or now.seats.all(seat => after.hands.has((id, seat.player_id)))
  })

  kept_deals = tx.keeps_rule("the deal leaves nobody out", deals_all_in)
  proved require kept_deals

  counted = all_edits(before, after, (was, now) => counts_swaps(was, now, actor))
  kept_swaps = tx.keeps_rule("a swap is only spent in turn, and none is ever gained", counted)
  proved require kept_swaps

  keep_letters(before, after, edit tx)
}

// Only these rules, and those in trading.stet, look inside the hands.
fn keep_letters(before: State, after: State, edit tx: Tx) {
  is_paid_for = after.games.all_changes(before.games, (id, old_game, new_game) => {
    (some(was), some(now)) = (old_game, new_game) else return true
    some(:lay(word)) = now.proposal?.motion else return true
    if was.proposal == now.proposal { return true }
    dealt = ants_in(before.hands.get((id, word.author_id)))
    letters.can_pay(was.hand_of(word.author_id, dealt), terms.new_letters(word))
  })

  kept_payments = tx.keeps_rule("nobody spends an ant that they don't hold", is_paid_for)
  proved require kept_payments

  is_small = after.hands.all_changes(before.hands, ((id, player_id), old_hand, new_hand) => {
    game = after.games.get(id) else return false
    if old_hand is none {
      return new_hand is some(stored) and size_of(stored) == game.setup.hand_size
    }

    is_fair_swap(ants_in(old_hand), ants_in(new_hand), game.played_by(player_id))
  })

  kept_sizes =
    tx.keeps_rule("a deal fills a hand, and a swap trades up to three of its ants", is_small)
  proved require kept_sizes

  // Those rules are about one move each. This checks what all the moves add up to.
  adds_up = all_touched_games(before, after, (id, game) => {
    game.seats.all(seat => {
      played = game.played_by(seat.player_id)
      stored = after.hands.get((id, seat.player_id)) else return played.is_empty()
      hand = stored.read(private_rows.read_as(seat.player_id)) else return false
      hand.dealt.size == game.setup.hand_size and letters.can_pay(hand.dealt, played)
    })
  })

  tx.guard_rule("every ant that's played comes from its player's own hand", adds_up)

  // A proof starts from any rows at all, so it shows that no change is the first to break that.
  // No test can break this one, since a rule above would be broken first.
  is_covered = old_hands_cover_new_words(before, after) and new_hands_cover_as_much(before, after)
  kept_total = tx.keeps_rule("a hand goes on covering all of its owner's words", is_covered)
  proved require kept_total
}

fn old_hands_cover_new_words(before: State, after: State) -> Bool {
  after.games.all_changes(before.games, (id, old_game, new_game) => {
    (some(was), some(now)) = (old_game, new_game) else return true
    now.seats.all(seat => {
      dealt = ants_in(before.hands.get((id, seat.player_id)))
      not letters.can_pay(dealt, was.played_by(seat.player_id))
        or letters.can_pay(dealt, now.played_by(seat.player_id))
    })
  })
}

fn new_hands_cover_as_much(before: State, after: State) -> Bool {
  after.hands.all_changes(before.hands, ((id, player_id), old_hand, new_hand) => {
    game = after.games.get(id) else return false
    played = game.played_by(player_id)
    not letters.can_pay(ants_in(old_hand), played) or letters.can_pay(ants_in(new_hand), played)
  })
}

// Only rules and proofs can call these two, by the claim in main.stet.
pub fn size_of(stored: Private<Hand>) -> Int {
  hand = stored.read(private_rows.read_as(stored.owner)) else return 0
  hand.dealt.size
}

pub fn ants_in(row: Private<Hand>?) -> List<u8> {
  stored = row else return []
  stored.read(private_rows.read_as(stored.owner))?.dealt else []
}

pub fn is_fair_swap(before: [u8], after: [u8], played: [u8]) -> Bool {
  gone = letters.without(before, after)
  after.size == before.size
    and gone.size <= 3
    and letters.can_pay(letters.without(before, played), gone)
}

fn counts_swaps(before: Game, after: Game, actor: Str) -> Bool {
  before.stage is :gathering or after.seats == before.seats or spends_a_swap(before, after, actor)
}

fn spends_a_swap(before: Game, after: Game, actor: Str) -> Bool {
  may_move(before, actor)
    and after.proposal is none
    and after.seats.size == before.seats.size
    and every i, seat in before.seats {
      after.seats[i].swaps_left + Int(i == before.turn) == seat.swaps_left
    }
}

// Tests each game that has changed, or in which a hand has.
fn all_touched_games(before: State, after: State, rule: fn(Text, Game) -> Bool) -> Bool {
  after.games.all_changes(before.games, (id, _, saved) => saved is some(game) and rule(id, game))
    and after.hands.all_changes(before.hands, ((id, _), _, _) => {
      after.games.get(id) is some(game) and rule(id, game)
    })
}

fn is_dealer(db: State, id: Str, actor: Str) -> Bool {
  db.games.get(id) is some(game) and game.stage is :gathering and game.host_id == actor
}
