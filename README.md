# The Living Word Bridge

This is a word game for 2 to 6 friends who want to win together, each in their own browser. Letters are ants, and each of you holds a secret hand of them. You take turns to bridge a gap with words that overlap, paying only for the new letters: after PL**ANT**, **ANT**HEM costs H, E and M. There's no dictionary, so the group votes on each word.

The aim is to get as many ants across as you can. Once the gap is spanned, three cross for each letter of the shortest overlap, if you have that many left in your hands. So a good bridge has long overlaps and spends few ants.

## Play a first game
You need Stet, and Node 22.15 or later. Start the server from this folder:

    stet run --watch

It needs no settings, and serves the game at http://127.0.0.1:8081. That only reaches this machine, so your friend plays in a private window. To play from two machines, see [Putting it online](#putting-it-online).

Here Ann and Bo play a short game. Hands are random, so to keep it simple they spell nonsense.

1. Ann opens that address and presses **Create an account**. She fills in the form and presses **Join**. No mail is sent, so she copies the code that the server prints, and presses **Join** again.
2. She names her game, and presses **Host a game** and then **Copy a link**.
3. Bo opens the link in a private window, creates his own account, and presses **Take a seat**.
4. Ann slides the gap down to 10 ants, and presses **Deal the ants**. They get 15 each.
5. She taps her first six ants and presses **Propose**, and Bo presses **Approve**.
6. Bo presses the button marked **carries 6**, which begins his word with her last two letters. He taps his last four ants and presses **Propose**, and Ann presses **Approve**.

That spans the gap, and both read "6 ants got across!" They had 20 ants left, but an overlap of two letters only carries six.

Now press **Build another bridge**, and try real words. If you're stuck on your turn, you can pass, swap some ants, or ask the group to take the last word down. [NOTES.md](NOTES.md) has the rest of the rules.

## What is proved, and what is only tested
`stet prove --thorough` runs the proofs, and `stet test --thorough --scripts` runs the tests. The proofs trust Stet's store and sign-in, and say nothing of a request that panics, which saves nothing.

These are proved of every change to a game, even by a route that's added later:
- Only its players change a game, except that a newcomer can take a seat before the deal. Only the host sets it up and deals, and it's only called off by the host, or by most of the guests while the host is away.
- Words are proposed in turn, and overlap as far as they can. Nobody votes for someone else or on their own proposal, and the bridge only changes when more than half of the voters approve.
- Nobody spends an ant that they don't hold. After the deal, a player only gets new ants by their own swap.
- Nobody is skipped until they've kept the table waiting for two minutes.
- A game ends with the word that spans its gap, and its bridge and result never change after that.

These are proved of today's routes:
- A game's board is only sent to its players, and it gives the right number of ants across.
- Once a hand is saved, no reply or refusal from a game's routes depends on another player's letters. That leaves out timing, the log and the routes for accounts.
- A rejected word returns the very letters that it cost.
- A swap gives up just the chosen ants, and its line in the talk names the right ones.

These are only tested:
- The deal, and a swap as it's being made, give no letters away.
- Only players can read a game's talk.
- Hosting, joining, dealing, swapping and stepping away are accepted when they should be, and friends get the same rematch.
- A word or a swap from an out-of-date screen is refused.
- Games survive races, lost replies and crashes, and those that older builds saved play on.
- The page shows the right things and fits a phone. Nothing about the page is proved, and its layout is only tested in Chromium.

Those are the main points. The exact rules are in src/rules/, and in the claims at the top of a function.

## Where things are
- share/ has the rules for words and crossing, which the page and the server both use.
- src/ is the server. Start at game.stet and state.stet. moves.stet has the routes for moves, and turns.stet and voting.stet say what they do to a game. playing.stet gets and saves a game in play, access.stet says who may do what, and board.stet is what a player sees.
- src/rules/ has what every change has to obey, with tests that break each rule on purpose. Its terms.stet repeats the game's code on purpose, so that one slip can't change both a move and its rule.
- site/src/ is the page, which starts in app.stet. scene.stet draws the bridge, ant_counts.stet has the counts that its parts share, and every name or message is shown through isolation.stet.
- Each .tests file is named for its subject, and src/friends.tests has their helpers. test/ has scripts, which check the built server and that src/secrecy.stet covers every route of a game.
- Anyone can join, with a code that's mailed to them. Staff can invite and disable members, and admins give roles, and can demote or disable each other. Neither can look into a game.

The page uses Stet's look, dialog, toasts, avatar and icons. It leaves extra/data_table, since games and words are short lists of links and tiles with no columns to sort. It leaves extra/sortable too, since a tap on an ant spells with it, and a hand stays in alphabetical order. And it leaves extra/zoomable, since on a phone the picture has to be legible without a pinch, and only needs to scroll one way.

## Putting it online
Stet's pages are experimental, and `stet doc KNOWN.pages` lists their known bugs.

A built server starts with no settings, but nobody can join it until it has a mail relay, or SMTP=log to print its mail.

For a hosting service, run `stet release --verify --target x86_64-linux-gnu` and then `stet deploy docker`, which adds a Dockerfile and out/backup. Ship everything in out/, and give it these settings. `stet doc DEPLOY BACKUPS` has the rest.
- HOST=0.0.0.0 serves other machines, and PORT is 8080 by default. HOSTS lists the names that people call it by, separated by commas, such as notes.example.com or a router's nas.lan or nas.fritz.box. The server refuses any other, apart from an address or a local name such as localhost.
- STET_BEHIND_PROXY=https says that a proxy in front of it handles TLS. With no proxy, as on a local network, set it to `none`. Passwords and cookies then travel unencrypted.
- DATA is the folder that it saves in, which has to be on a disk that lasts. After the first start, set DATA_THERE=1, so that it won't start empty if that disk is missing. Back it up with `out/backup --from FOLDER --to NEW_FOLDER`, and never with cp.
- ADMIN_EMAIL and ADMIN_PASSWORD add an admin. Use an address that's yours, since its mail can reset the password. If no admin can sign in, a new address adds another.
- SMTP is the mail relay's HOST:PORT, and SMTP_LOGIN is user:password@HOST if it needs a login. MAIL_FROM is the sender's address, and SITE_URL is where a mail's links lead.
