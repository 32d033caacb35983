// What the server saves, and the rules that it follows. Rows are held in memory, and each change is
// synced to a log on disk before the reply is sent.
import server/members
import server/private_rows { Private }
import server/saved_state
import server/store
import ../share/letters
import ./game { Game }
import ./game_rules
import ./roles { Role }
import ./rules/terms
import ./talk { Event }

// A form shows the message that follows each `where`.
pub type UserName = Text
  where not it.is_blank() and it.char_count() <= 100, "Enter a name of up to 100 characters."

pub data GameIndexes { code: store.Index<Text>, player: store.Index<Text> }

pub GameIndexes is store.Indexes<Text, Game> {
  fn add_keys(edit self, _id: Text, game: Game) {
    @code.add_unique(game.code)
    for seat in game.seats { @player.add(seat.player_id) }
  }
}

// All of a player's ants, including those that they've played. What they still hold is this less
// their words, so no vote has to touch a hand, and a word that's dropped gives its ants back.
pub data Hand { dealt: List<u8> }

pub data TalkEntry { player_id: Text, event: Event }

pub type State {
  // By user id. Show these to others, and not email addresses.
  pub names: store.Table<Text, UserName> = store.Table(),
  pub games: store.Table<Text, Game, store.InMemory, GameIndexes> = store.Table(),  // by id
  pub hands: store.Table<(Text, Text), Private<Hand>> = store.Table(),  // by game and player
  pub talk: store.Table<(Text, Int), TalkEntry> = store.Table(),  // by game and line number

  // By game, the code of the one that its players went on to.
  pub rematches: store.Table<Text, Text> = store.Table(),
}

pub State is store.Tables

pub const database = saved_state.Database<State>.new()

// Users sign in with an email address that they've shown is theirs. Their session is in a cookie.
pub const store_options: saved_state.Options = saved_state.Options {
  members: members.Options {
    token_transport: :cookie,
    names: :confirmed_emails,
    // So that an admin who leaves can be removed by another.
    top_role: Role.admin.rank(),
  },
}

pub State is saved_state.Stored {
  keeps_members = true
  keeps_jobs = true
  staff_role = Role.staff.rank()  // The lowest rank for an export that takes `Staff`.

  // This runs after every change, whichever mutation, job or sign-up made it. If a rule is broken,
  // nothing is saved. state.tests breaks each one on purpose.
  fn rules(before: State, after: State, edit tx: saved_state.Tx) {
    // The rules judge these helpers, so they use terms.stet instead.
    claim never uses Game.has_player
    claim never uses Game.is_turn_of
    claim never uses Game.voters
    claim never uses Game.bridge_length

    // A new table won't compile until it's listed here. Give it a rule, or write `name: _`.
    State { names, games, hands, talk: entries, rematches } = after

    only_own_name = names.all_changes(before.names, (member_id, _, _) => member_id == tx.user_id)
    tx.guard_rule(
      "only staff can set someone else's name",
      only_own_name or tx.role >= Role.staff.rank(),
    )

    actor = tx.user_id
    starts_empty = games.all_changes(before.games, (_, old_game, new_game) => {
      new_game is some(game) and (old_game is not none or game_rules.is_fresh(game, actor))
    })

    kept_start =
      tx.keeps_rule("a game begins with only its host, and is never deleted", starts_empty)
    proved require kept_start

    by_player = all_edits(before, after, (was, now) => game_rules.is_by_a_player(was, now, actor))
    kept_players = tx.keeps_rule("only its players change a game", by_player)
    proved require kept_players

    own_seat = all_edits(before, after, (was, now) => game_rules.seats_nobody_else(was, now, actor))
    kept_seats = tx.keeps_rule("nobody is seated by someone else", own_seat)
    proved require kept_seats

    stay =
      all_edits(before, after, (was, now) => game_rules.leaves_removals_to_host(was, now, actor))
    kept_guests = tx.keeps_rule("only the host removes another player", stay)
    proved require kept_guests

    by_host =
      all_edits(before, after, (was, now) => game_rules.leaves_setup_to_host(was, now, actor))
    kept_setup = tx.keeps_rule("only the host sets a game up, and the deal fixes that", by_host)
    proved require kept_setup

    in_turn = all_edits(before, after, (was, now) => game_rules.proposes_in_turn(was, now, actor))
    kept_turns = tx.keeps_rule("a word is proposed in turn, in its author's name", in_turn)
    proved require kept_turns

    overlaps = all_edits(before, after, game_rules.proposes_a_true_overlap)
    kept_overlaps = tx.keeps_rule("a word begins with the end of the one before", overlaps)
    proved require kept_overlaps

    own_vote =
      all_edits(before, after, (was, now) => game_rules.casts_only_own_vote(was, now, actor))
    kept_votes = tx.keeps_rule("nobody votes for another player, or on their own word", own_vote)
    proved require kept_votes

    approved = all_edits(before, after, game_rules.builds_by_approval)
    kept_bridge = tx.keeps_rule("the bridge only changes by gaining an approved word", approved)
    proved require kept_bridge

    fairly =
      all_edits(before, after, (was, now) => game_rules.excuses_fairly(was, now, actor, tx.now))
    kept_presence = tx.keeps_rule("only someone who holds up the table is sent away", fairly)
    proved require kept_presence

    ends = all_edits(before, after, game_rules.ends_when_spanned)
    kept_end = tx.keeps_rule("a game ends for good when its gap is spanned", ends)
    proved require kept_end

    own_hand = hands.all_changes(before.hands, ((id, player_id), old_hand, new_hand) => {
      may_write = if old_hand is none { is_dealer(before, id, actor) } else { player_id == actor }
      may_write and new_hand?.owner == player_id
    })

    kept_hands = tx.keeps_rule("once a hand is dealt, only its owner changes it", own_hand)
    proved require kept_hands

    own_words = entries.all_changes(before.talk, ((id, _), _, new_entry) => {
      is_forged = new_entry is some(entry) and entry.event is :said(_) and entry.player_id != actor
      is_player(before, id, actor) and not is_forged
    })

    kept_talk = tx.keeps_rule("only players talk, each in their own name", own_words)
    proved require kept_talk

    own_rematch =
      rematches.all_changes(before.rematches, (id, _, _) => is_player(before, id, actor))
    kept_rematches = tx.keeps_rule("only a player offers another game", own_rematch)
    proved require kept_rematches

    // This is the only rule that looks inside the hands.
    adds_up = all_touched_games(before, after, (id, game) => {
      game.seats.all(seat => {
        played = game.played_by(seat.player_id)
        stored = hands.get((id, seat.player_id)) else return played.is_empty()
        hand = stored.read(private_rows.read_as(seat.player_id)) else return false
        hand.dealt.size == game.setup.hand_size and letters.can_pay(hand.dealt, played)
      })
    })

    tx.guard_rule("every ant that's played comes from its player's own hand", adds_up)
  }
}

// Tests each game that a change has edited, as it was and as it is now.
fn all_edits(before: State, after: State, rule: fn(Game, Game) -> Bool) -> Bool {
  after.games.all_changes(before.games, (_, old_game, new_game) => match (old_game, new_game) {
    (some(was), some(now)) => rule(was, now)
    else => true
  })
}

// Tests each game that has changed, or in which a hand has.
fn all_touched_games(before: State, after: State, rule: fn(Text, Game) -> Bool) -> Bool {
  after.games.all_changes(before.games, (id, _, saved) => saved is some(game) and rule(id, game))
    and after.hands.all_changes(before.hands, ((id, _), _, _) => {
      after.games.get(id) is some(game) and rule(id, game)
    })
}

fn is_player(db: State, id: Str, actor: Str) -> Bool {
  db.games.get(id) is some(game) and terms.is_seated(game, actor)
}

fn is_dealer(db: State, id: Str, actor: Str) -> Bool {
  db.games.get(id) is some(game) and game.stage is :gathering and game.host_id == actor
}
