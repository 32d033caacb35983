// What the server saves, and the rules that it follows. Rows are held in memory, and each change is
// synced to a log on disk before the reply is sent.
import time
import server/members
import server/private_rows { Private }
import server/saved_state
import server/store
import ./game { Game }
import ./roles { Role }
import ./rules/bridging
import ./rules/calling_off
import ./rules/holding
import ./rules/pacing
import ./rules/seating
import ./rules/soundness { stays_true }
import ./rules/taking_down
import ./rules/talking
import ./rules/terms
import ./rules/trading
import ./talk { Event, Trade }

// A form shows the message that follows each `where`.
pub type UserName = Text
  where not it.is_blank() and it.char_count() <= 100, "Enter a name of up to 100 characters."

pub data GameIndexes {
  code: store.Index<Text>,
  first_code: store.Index<Text>,
  player: store.Index<Text>,
  hosted: store.Index<(Text, time.Date)>,
}

pub GameIndexes is store.Indexes<Text, Game> {
  fn add_keys(edit self, _id: Text, game: Game) {
    claim every id: Text {
      @player.has(id) == ((old @player).has(id) or terms.is_seated(game, id))
    }

    claim every code: Text {
      @code.has(code) == ((old @code).has(code) or code == game.code)
    }

    @code.add_unique(game.code)
    @first_code.add_unique(game.first_code else game.code)
    if game.hosted_on is some(day) { @hosted.add((game.host_id, day)) }
    for seat in game.seats { @player.add(seat.player_id) }
  }
}

// All of a player's ants, including those that they've played. What they still hold is this less
// their words, so no vote has to touch a hand, and a word that's dropped gives its ants back.
// The talk is shared, so what their swaps traded is kept here, where it's as secret as the hand.
pub data Hand { dealt: List<u8>, trades: List<Trade> = [] }

pub data TalkEntry { player_id: Text, event: Event }

pub type State {
  // By user id. Show these to others, and not email addresses.
  pub names: store.Table<Text, UserName> = store.Table(),
  pub games: store.Table<Text, Game, store.InMemory, GameIndexes> = store.Table(),  // by id
  pub hands: store.Table<(Text, Text), Private<Hand>> = store.Table(),  // by game and player
  pub talk: store.Table<(Text, Int), TalkEntry> = store.Table(),  // by game and line number

  // By game, the first code of the one that its players went on to. Older builds didn't keep a
  // first code, so a rematch that had a removal then isn't found.
  pub rematches: store.Table<Text, Text> = store.Table(),
}

pub State is store.Tables

pub const database = saved_state.Database<State>.new()

// Users sign in with an email address that they've shown is theirs. Their session is in a cookie.
pub const store_options: saved_state.Options = saved_state.Options {
  members: members.Options {
    token_transport: :cookie,
    names: :confirmed_emails,
    // So that an admin who leaves can be removed by another.
    top_role: Role.admin.rank(),
  },
}

pub State is saved_state.Stored {
  keeps_members = true
  keeps_jobs = true
  staff_role = Role.staff.rank()  // The lowest rank for an export that takes `Staff`.

  // This runs after every change, whichever mutation, job or sign-up made it. If a rule is broken,
  // nothing is saved. The tests beside each rule break it on purpose.
  fn rules(before: State, after: State, edit tx: saved_state.Tx) {
    // The rules judge these helpers, so they use rules/terms.stet instead.
    claim never uses Game.has_player
    claim never uses Game.is_turn_of
    claim never uses Game.voters
    claim never uses Game.bridge_length
    claim never uses Game.asks_needed
    claim never uses Game.fallen_ants
    claim never uses Game.has_got_on_since

    // A new table won't compile until it's listed here. Give it a rule, or write `name: _`.
    State { names, games: _, hands: _, talk: _, rematches } = after

    only_own_name = names.all_changes(before.names, (member_id, _, _) => member_id == tx.user_id)
    tx.guard_rule(
      "only staff can set someone else's name",
      only_own_name or tx.role >= Role.staff.rank(),
    )

    // These have the rules for games, hands and the talk.
    seating.keep_rules(before, after, edit tx)
    calling_off.keep_rules(before, after, edit tx)
    bridging.keep_rules(before, after, edit tx)
    pacing.keep_rules(before, after, edit tx)
    holding.keep_rules(before, after, edit tx)
    taking_down.keep_rules(before, after, edit tx)
    trading.keep_rules(before, after, edit tx)
    talking.keep_rules(before, after, edit tx)

    actor = tx.user_id
    own_rematch =
      rematches.all_changes(before.rematches, (id, _, _) => terms.is_player(before, id, actor))
    kept_rematches = tx.keeps_rule("only a player offers another game", own_rematch)
    proved require kept_rematches
  }

  // This also runs on all the rows when a new build starts.
  fn invariants(before: State, after: State, edit checks: saved_state.Checks) {
    seated = stays_true(before, after, soundness.seats_each_player_once)
    kept_seats =
      checks.keeps_rule("the host and each author have a seat, and nobody has two", seated)
    proved require kept_seats

    moving = stays_true(before, after, soundness.can_go_on)
    kept_turn = checks.keeps_rule("the turn is with someone who can take it", moving)
    proved require kept_turn

    jointed = stays_true(before, after, soundness.spans_with_a_joint)
    kept_joint = checks.keeps_rule("a gap is spanned by its bridge, and never by one word", jointed)
    proved require kept_joint

    allowed = stays_true(before, after, soundness.could_take_down)
    kept_vote = checks.keeps_rule("a take-down is only voted on if it could be made", allowed)
    proved require kept_vote
  }
}
