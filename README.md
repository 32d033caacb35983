# The Living Word Bridge

A cooperative word game for 2 to 6 friends. Letters are ants, and each of you holds a secret hand of them. You bridge a gap with words that overlap, as in PL**ANT** › **ANT**HEM, paying only for the new letters, and the group votes on each word. Then three ants cross for each letter of the shortest overlap, if you have that many left.

    stet run --watch    # serves it at http://127.0.0.1:8081, and needs Node 22.15 or later

That needs no settings. Create an account, with the code that the server prints in place of a mail. Then host a game, and open its link as a friend in a private window. A built server starts with no settings too, but nobody can join it until it has a mail relay (below), or SMTP=log to print its mail.

[NOTES.md](NOTES.md) has the rules in full.

## How sure it is
`stet prove --thorough` and `stet test --thorough --scripts` check all of this. The proofs trust Stet's store and sign-in.

**Proved for every mutation,** in `State.rules`:
- Only its players change a game or talk in it. An outsider can only take a seat, and nobody is seated by someone else.
- Only the host sets the gap, removes another player or deals. After the deal, the gap and the players are fixed.
- A word is proposed only by the player whose turn it is, and after the first it begins with the end of the one before.
- Nobody votes for another player, or on their own word.
- The bridge only changes by gaining a word that more than half of its voters approved.
- A game ends with the word that spans its gap, and a game that's over never changes.
- Once a hand is dealt, only its owner can change it.

Those rules say what can't happen. That fair moves are accepted is only tested, and so are the small helpers that the rules share with the game: who has a seat or the turn, and how long the bridge is.

**Proved of the functions that decide:**
- The board that a player is sent is the same whatever is in another player's saved hand. That no other route or refusal gives a letter away is only tested.
- An overlap is the longest that there is. Proposing a word takes as many ants from its author as it has new letters, and none from anyone else. A rejection gives that many back. That they're the right letters is only tested.
- Given the overlaps and the ants that are left, the number that cross is the smaller of those ants and three times the shortest overlap. Collecting those figures is only tested.

**Checked on every save:** each ant that has been played comes from its own player's hand.

**Only tested:** whole games against a plain model; dealing, swaps, the order of turns, absences and rematches; strangers on every route; races, stale screens, lost replies and crashes; and the page, about which nothing is proved.

## Where things are
- share/ has the rules for words and crossing, which the page and the server both use.
- src/ is the server. Start at game.stet and state.stet. turns.stet and voting.stet have the moves, access.stet says who may do what, and board.stet is what a player sees.
- site/src/ is the page, which starts in app.stet. scene.stet draws the bridge.
- Anyone can join, with a code that's mailed to them. Staff can invite and disable members, and admins give roles, and can demote or disable each other. Neither can look into a game.

The page uses Stet's look, dialog, toasts, avatar and icons. It leaves extra/data_table, since games and words are short lists of links and tiles with no columns to sort. It leaves extra/sortable too, since a tap on an ant spells with it, and a hand stays in alphabetical order.

## Putting it online
Stet's pages are experimental, and `stet doc KNOWN.pages` lists their known bugs.

For a hosting service, run `stet release --verify --target x86_64-linux-gnu` and then `stet deploy docker`, which adds a Dockerfile and out/backup. Ship everything in out/, and give it these settings. `stet doc DEPLOY BACKUPS` has the rest.
- HOST=0.0.0.0 serves other machines, and PORT is 8080 by default. HOSTS lists the names that people call it by, separated by commas, such as notes.example.com or a router's nas.lan or nas.fritz.box. The server refuses any other, apart from an address or a local name such as localhost.
- STET_BEHIND_PROXY=https says that a proxy in front of it handles TLS. With no proxy, as on a local network, set it to `none`. Passwords and cookies then travel unencrypted.
- DATA is the folder that it saves in, which has to be on a disk that lasts. After the first start, set DATA_THERE=1, so that it won't start empty if that disk is missing. Back it up with `out/backup --from FOLDER --to NEW_FOLDER`, and never with cp.
- ADMIN_EMAIL and ADMIN_PASSWORD add an admin. Use an address that's yours, since its mail can reset the password. If no admin can sign in, a new address adds another.
- SMTP is the mail relay's HOST:PORT, and SMTP_LOGIN is user:password@HOST if it needs a login. MAIL_FROM is the sender's address, and SITE_URL is where a mail's links lead.
