# The Living Word Bridge

A cooperative word game for 2 to 6 friends. Letters are ants, and each of you holds a secret hand of them. You bridge a gap with words that overlap, as in PL**ANT** › **ANT**HEM, paying only for the new letters, and the group votes on each word. It can also vote to take the last word down, though that word's ants are lost. Then three ants cross for each letter of the shortest overlap, if you have that many left.

    stet run --watch    # serves it at http://127.0.0.1:8081, and needs Node 22.15 or later

That needs no settings. Create an account, with the code that the server prints in place of a mail. Then host a game, and open its link as a friend in a private window. A built server starts with no settings too, but nobody can join it until it has a mail relay (below), or SMTP=log to print its mail.

[NOTES.md](NOTES.md) has the rules in full.

## How sure it is
`stet prove --thorough` and `stet test --thorough --scripts` run the proofs and tests below. The proofs trust Stet's store and sign-in, and say nothing of a request that panics, which saves nothing.

**Proved for every mutation,** including any that's added later. These are in src/rules/ and `State.rules`, and are also checked on every save.
- Only its players change a game or talk in it. An outsider can take the next of six seats before the deal, and change nothing else. Nobody is seated by someone else.
- Only the host sets the gap, removes another player, changes the code or deals. A deal takes two players and more ants than the gap, and fixes the gap and the players.
- A game never forgets whom its host has removed.
- A game is only called off by its host, or by more than half of its guests while the host is away. Nobody asks for someone else, or while they're away themselves. An ask lasts until it's taken back or the host returns, and no longer.
- A word or a take-down is proposed only by the player whose turn it is. A word has 2 to 20 letters, isn't on the bridge already, and overlaps the one before as far as it can, by at least a letter.
- Nobody votes for another player, or on their own proposal. A vote closes as soon as its outcome is sure.
- The bridge only changes by gaining a proposed word or losing its last, when more than half of the voters approve. The voters are the other players, less any who are away and haven't voted.
- A proposal is only dropped by its proposer, by the group's vote, or when the game is called off.
- A word that's taken down goes into the water, with its author and its cost. Nothing else does, and nothing leaves. Only one word comes down in a turn, and that leaves more ants in hand than the rest of the gap takes.
- A turn only ends when the group lays its word or rejects its proposal, or its player gives it up, is away or takes back a second proposal of either kind. It then goes to the next player who is there. A second take-back always ends it, so there's never a third.
- Nobody is marked away by another until they've owed a move or a vote for two minutes. A move, or someone's first vote on a proposal, starts that wait again. Otherwise a slow player only gets longer by stepping away and coming back, which gives them two more minutes every time.
- The deal gives each player a full hand. From then on only its owner can change it, by spending a swap and their turn to trade up to three ants that they haven't played.
- Nobody spends an ant that they don't hold, or one that's already in the bridge or the water.
- Each swap saves its letters with its player's hand, for the line that it adds to the talk. They're just the ants that left the hand and those that joined it, and no later change alters or removes them.
- A line of the talk is never rewritten. A new one comes after all the others, and an old one is only dropped once 200 have followed it.
- A game ends with the word that spans its gap, and once a game is over, its words, hands and result never change.
- Nobody hosts another game once 100 have been counted for them that day. Counting them is only tested.

**Proved of every saved game,** and checked on older ones when a new build starts:
- Nobody has two seats, and the host and each word's author have one.
- Every ant that was dealt is counted just once, in a hand, the word that's being voted on, the bridge or the water.
- A take-down is only open to a vote while the rules would allow it.
- While a game is in play and no vote is open, the turn is never left with someone who is away while another player is there.
- A spanned bridge has at least two words, and so a joint and a result.

**Proved of particular functions:**
- A game's board, which is what its page is sent, and the first screen's list of games only go to that game's players. That the list leaves out none of someone's games is only tested.
- Both give a result just when the gap is spanned. It's three times the shortest of all the overlaps, or the ants left in all hands if that's smaller.
- The board has the saved standing and fallen words, and the very word that's being voted on, with whether it would be laid or taken down. It also has how many ants each player holds. The rest of it is only tested, such as who laid each word, whose turn it is, the votes, who is asking to call off, and the player's own letters.
- Both mark a game as "Your move" just when the player owes a move or a vote, or could come back to a vote that has no voter. So if a vote is undecided and nobody at the table owes one, it's marked for everyone but its proposer, and their boards list no voters. What the page then says is only tested.
- A game is only dealt with the players, gap and size of hand that the host's page sent. That it sends what it shows is only tested.
- Calling off, asking to and taking an ask back are accepted just when the rules allow. The ask that makes a majority ends the game, and any other changes nothing in it but who is asking.
- A player of a finished game who asks for another gets a seat in one that isn't over, unless they've reached the day's limit for hosting.
- Asking for another game never seats someone in one that they were removed from, and a code only seats them in the game that has it now. The compiler checks that no other route calls the function that gives out seats.
- Proposing a word takes exactly its new letters from its author, and none from anyone else. A rejection, or taking it back, returns those same letters.
- Proposing a take-down moves no ant, and closing its vote changes nobody's letters, whichever way it goes.
- A swap takes the chosen ants out of the hand, and brings none with any of their letters. Its line names those chosen ants, and has both lists in alphabetical order.
- No other draw would leave a swapped hand nearer to two vowels in five, provided that the hand had the ants for its owner's words. The deal's vowels are only tested.
- A player who is sent the talk gets all of its saved lines, with the letters of their own swaps and of nobody else's. The lines' order, names and wording are only tested.
- A vote, a pass, a take-back or a proposal to take a word down is accepted just when the rules allow it and the player's screen is up to date.
- A word that follows the rules is accepted, though tidying what was typed and saving the word are only tested.
- Once a hand is saved, none of the game's routes gives it away. No reply or refusal depends on another player's letters or on what their earlier swaps traded, and nothing from a saved hand is copied to where others could read it. A word still shows the letters that it plays.
  - **That the deal, or a swap as it's being made, gives no letters away is only tested.** The proofs don't follow the letters that are being drawn or given up. They also leave out timing, the log and the routes for accounts.
  - src/secrecy.stet has a proof for each route, and a script in test/ fails until a new route is added there. The compiler also checks that no route at all opens another player's hand, though that alone wouldn't stop one from comparing a hand with a guess.

The rules and these claims are written in their own terms, in src/rules/terms.stet, so that one slip can't change both a move and its rule. They do share the count of a day's games and the tidying of a typed code, which are only tested. The other helpers that they share count a hand's letters, say whether it can pay for others and number the talk's next line, and have proofs of their own.

**Checked on every save, but not proved:** that a removal changes the code, that a hand which an older build saved has the right size and the ants for its owner's words, and that only staff set another person's name.

**Only tested:**
- That hosting, joining, dealing, swapping and stepping away are accepted when they should be, that friends get the same rematch, and which letters are dealt.
- That the other old friends are still offered a rematch after a removal, and the removed player isn't shown its new code.
- The limit on calls a second.
- That only players can read a game's talk, and strangers on every route.
- The secrecy of hands through the whole server, on every route, during a game and after either ending.
- What else is recorded in the talk, and that it keeps no more than 200 lines.
- That games which two older builds saved open and play on, and an old swap keeps its line, in test/old_games.py.
- Whole games against a plain model; races, lost replies and crashes.
- The page, about which nothing is proved. That includes its forecasts, its reasons for refusing a take-down, and the picture on a phone, with where it comes to rest.
  - src/tour.tests walks through the screens and dialogs. In Chromium, each has to fit at six widths from 320 up with the longest names, and to keep right-to-left names apart from the words around them. Add a stop there for a new screen.
  - A message that's being typed has to last through each kind of move by the other players.

**Neither proved nor tested:** that a word or a swap from an out-of-date screen is refused.

## Where things are
- share/ has the rules for words and crossing, which the page and the server both use.
- src/ is the server. Start at game.stet and state.stet. turns.stet and voting.stet have the moves, access.stet says who may do what, and board.stet is what a player sees.
- src/rules/ has what every change has to obey, with tests that break each rule on purpose.
- site/src/ is the page, which starts in app.stet. scene.stet draws the bridge, and every name or message is shown through isolation.stet.
- Anyone can join, with a code that's mailed to them. Staff can invite and disable members, and admins give roles, and can demote or disable each other. Neither can look into a game.

The page uses Stet's look, dialog, toasts, avatar and icons. It leaves extra/data_table, since games and words are short lists of links and tiles with no columns to sort. It leaves extra/sortable too, since a tap on an ant spells with it, and a hand stays in alphabetical order. And it leaves extra/zoomable, since on a phone the picture has to be legible without a pinch, and only needs to scroll one way.

## Putting it online
Stet's pages are experimental, and `stet doc KNOWN.pages` lists their known bugs.

For a hosting service, run `stet release --verify --target x86_64-linux-gnu` and then `stet deploy docker`, which adds a Dockerfile and out/backup. Ship everything in out/, and give it these settings. `stet doc DEPLOY BACKUPS` has the rest.
- HOST=0.0.0.0 serves other machines, and PORT is 8080 by default. HOSTS lists the names that people call it by, separated by commas, such as notes.example.com or a router's nas.lan or nas.fritz.box. The server refuses any other, apart from an address or a local name such as localhost.
- STET_BEHIND_PROXY=https says that a proxy in front of it handles TLS. With no proxy, as on a local network, set it to `none`. Passwords and cookies then travel unencrypted.
- DATA is the folder that it saves in, which has to be on a disk that lasts. After the first start, set DATA_THERE=1, so that it won't start empty if that disk is missing. Back it up with `out/backup --from FOLDER --to NEW_FOLDER`, and never with cp.
- ADMIN_EMAIL and ADMIN_PASSWORD add an admin. Use an address that's yours, since its mail can reset the password. If no admin can sign in, a new address adds another.
- SMTP is the mail relay's HOST:PORT, and SMTP_LOGIN is user:password@HOST if it needs a login. MAIL_FROM is the sender's address, and SITE_URL is where a mail's links lead.
