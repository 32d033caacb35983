// Proofs that no query or mutation of a game gives away anyone's letters. Nothing calls them.
import server/backend { Now, Tx, User }
import server/private_rows { Private }
import ../share/setup { GameName, Gap, HandSize }
import ./absence
import ./board
import ./dealing { Deal }
import ./endings
import ./game { Vote }
import ./home
import ./invitations
import ./lobby
import ./moves
import ./state { Hand, State }
import ./swapping { Swap }
import ./talk { Message }

// A call is tried on `db`, and again with `other_hand` in place of any one hand.
pub data Trial { user: User, db: State, tx: Tx, hand_key: (Text, Text), other_hand: Private<Hand> }

// Whatever hand another player is given, in any game, the user gets the same reply or refusal.
fn Trial.shows_the_same<T, E>(self, query: fn(User, State) -> T fails E) -> ProofOnly<Bool>
    fails nothing {
  if @hand_key.1 == @user.id { return proof_only(true) }
  var other_db = copy @db

  // allow(lost-edit): the other hand is only there to be queried.
  other_db.hands.put(@hand_key, @other_hand)
  first = outcome(() => query(@user, @db))
  second = outcome(() => query(@user, other_db))
  proof_only(identical(first, second))
}

// Whether the mutation replies the same both times, and saves the same in every other row, so that
// no query can find a trace of the hand later. One that `spends` ants may be refused for want of
// them, which only their owner hears of.
fn Trial.agrees<T, E>(
  self,
  spends: Bool = false,
  mutation: fn(User, edit State, edit Tx) -> T fails E,
) -> ProofOnly<Bool> fails nothing {
  var other_db = copy @db
  other_db.hands.put(@hand_key, @other_hand)
  first = dry_run(@user, copy @db, copy @tx, mutation)
  second = dry_run(@user, take other_db, copy @tx, mutation)

  if first is :replied((reply, saved, _)) and second is :replied((other_reply, other_saved, _)) {
    return proof_only(
      identical(reply, other_reply) and differ_only_in_hand(saved, other_saved, @hand_key)
    )
  }

  proof_only((spends and @hand_key.1 == @user.id) or identical(first, second))
}

fn dry_run<T, E>(
  user: User,
  take db: State,
  take tx: Tx,
  mutation: fn(User, edit State, edit Tx) -> T fails E,
) -> Outcome<(T, State, Tx), E> {
  reply = mutation(user, edit db, edit tx) catch failure { return :refused(failure) }
  :replied((reply, db, tx))
}

spec fn differ_only_in_hand(db: State, other: State, hand_key: (Text, Text)) -> Bool {
  // A new table won't compile until it's listed here.
  State { names, games, hands, talk: entries, rematches } = db
  identical(names, other.names)
    and identical(games, other.games)
    and identical(entries, other.talk)
    and identical(rematches, other.rematches)
    and every key: (Text, Text) {
      key == hand_key or identical(hands.row(key), other.hands.row(key))
    }
}

type Outcome<T, E> = replied(T) | refused(E)

fn outcome<T, E>(call: fn() -> T fails E) -> Outcome<T, E> {
  :replied(call() catch failure { return :refused(failure) })
}

// Each route has a proof of its own, since one for them all is too slow. Add one for a new one.

pub fn show_board(trial: Trial, now: Now, id: Text) -> ProofOnly<Bool> {
  claim result

  trial.shows_the_same((user, db) => board.show(user, now, db, id))
}

pub fn list_games(trial: Trial) -> ProofOnly<Bool> {
  claim result

  trial.shows_the_same((user, db) => home.games(user, db))
}

pub fn read_invitation(trial: Trial, code: Text) -> ProofOnly<Bool> {
  claim result

  trial.shows_the_same((user, db) => invitations.read(user, db, code))
}

pub fn read_talk(trial: Trial, id: Text) -> ProofOnly<Bool> {
  claim result

  trial.shows_the_same((user, db) => talk.lines(user, db, id))
}

pub fn host(trial: Trial, name: GameName) -> ProofOnly<Bool> {
  claim result

  trial.agrees((user, db, tx) => home.host(user, edit db, edit tx, name))
}

pub fn accept(trial: Trial, code: Text) -> ProofOnly<Bool> {
  claim result

  trial.agrees((user, db, _) => invitations.accept(user, edit db, code))
}

pub fn set_gap(trial: Trial, id: Text, gap: Gap) -> ProofOnly<Bool> {
  claim result

  trial.agrees((user, db, _) => lobby.set_gap(user, edit db, id, gap))
}

pub fn set_hand_size(trial: Trial, id: Text, size: HandSize) -> ProofOnly<Bool> {
  claim result

  trial.agrees((user, db, _) => lobby.set_hand_size(user, edit db, id, size))
}

pub fn leave(trial: Trial, id: Text) -> ProofOnly<Bool> {
  claim result

  trial.agrees((user, db, _) => lobby.leave(user, edit db, id))
}

pub fn remove_player(trial: Trial, id: Text, player_id: Text) -> ProofOnly<Bool> {
  claim result

  trial.agrees((user, db, tx) => lobby.remove_player(user, edit db, edit tx, id, player_id))
}

pub fn deal(trial: Trial, change: Deal) -> ProofOnly<Bool> {
  claim result

  trial.agrees((user, db, tx) => change.save(user, edit db, edit tx))
}

pub fn propose(trial: Trial, id: Text, step: Int, word: Text) -> ProofOnly<Bool> {
  claim result

  trial.agrees(
    spends: true,
    (user, db, tx) => moves.propose(user, edit db, edit tx, id, step, word),
  )
}

pub fn propose_take_down(trial: Trial, id: Text, step: Int) -> ProofOnly<Bool> {
  claim result

  trial.agrees((user, db, tx) => moves.propose_take_down(user, edit db, edit tx, id, step))
}

pub fn withdraw(trial: Trial, id: Text, step: Int) -> ProofOnly<Bool> {
  claim result

  trial.agrees((user, db, tx) => moves.withdraw(user, edit db, edit tx, id, step))
}

pub fn vote(trial: Trial, id: Text, step: Int, choice: Vote) -> ProofOnly<Bool> {
  claim result

  trial.agrees((user, db, tx) => moves.vote(user, edit db, edit tx, id, step, choice))
}

pub fn pass(trial: Trial, id: Text, step: Int) -> ProofOnly<Bool> {
  claim result

  trial.agrees((user, db, tx) => moves.pass(user, edit db, edit tx, id, step))
}

pub fn swap(trial: Trial, change: Swap) -> ProofOnly<Bool> {
  claim result

  trial.agrees(spends: true, (user, db, tx) => change.save(user, edit db, edit tx))
}

pub fn set_away(trial: Trial, id: Text, is_away: Bool) -> ProofOnly<Bool> {
  claim result

  trial.agrees((user, db, tx) => absence.set_away(user, edit db, edit tx, id, is_away))
}

pub fn go_on_without(trial: Trial, id: Text, player_id: Text) -> ProofOnly<Bool> {
  claim result

  trial.agrees((user, db, tx) => absence.go_on_without(user, edit db, edit tx, id, player_id))
}

pub fn say(trial: Trial, id: Text, message: Message) -> ProofOnly<Bool> {
  claim result

  trial.agrees((user, db, _) => talk.say(user, edit db, id, message))
}

pub fn call_off(trial: Trial, id: Text) -> ProofOnly<Bool> {
  claim result

  trial.agrees((user, db, tx) => endings.call_off(user, edit db, edit tx, id))
}

pub fn take_back_ask(trial: Trial, id: Text) -> ProofOnly<Bool> {
  claim result

  trial.agrees((user, db, tx) => endings.take_back_ask(user, edit db, edit tx, id))
}

pub fn play_again(trial: Trial, id: Text) -> ProofOnly<Bool> {
  claim result

  trial.agrees((user, db, tx) => endings.play_again(user, edit db, edit tx, id))
}
