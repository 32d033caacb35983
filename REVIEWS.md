# Reviews

## 2027-01-08, at 090d0a5
Three small bugs, all on the page. I found no wrong result, lost ant, leaked hand or panic.

### What I tried
All of this was on the built server, with the page in Chromium.
- 126 random games of 2 to 6 players, against a model written for this review. They had words, votes, take-backs, take-downs, swaps, absences and asks, with stale moves, odd text and a stranger among them, and 28 kills of the server. Every acceptance, refusal, hand, result and swap's letters matched.
- A swap sent again after a kill, six requests for a rematch at once, the 101st game of a day, an admin looking into a game, and a disabled player's open page. The log that I sampled names routes and ids, and no letters.
- Double clicks on six of a game's buttons, waiting two real minutes for "Skip them", a reconnect after a restart, 230 messages, the ticket's case 7, and long names on screens from 320 to 390 wide.

### Bugs, worst first
**1. A long name pushes a phone's page sideways, and cuts off the button for the next game.**
- Input: "Maria Fernanda Rodríguez García" hosts a game with Bo. It ends, and she asks for another. Bo has the finished game open on a screen 390 wide.
- Right answer: everything fits, since NOTES.md says "The page never scrolls sideways", and a name may have 100 characters.
- What it did: "Join Maria Fernanda Rodríguez García's next game" runs out of its card and off the screen, and the page scrolls by 39 pixels. At 320 wide, "Christopher Richardson" is enough, by 30.
- A long name with no spaces does it elsewhere too. One of 100 W's widens the game by 1,047 pixels once that player has laid a word, and their invitation by 1,137. With a game named by 40 W's as its best bridge, that player's first screen is 230 too wide.

**2. The deal wipes a message that a guest is typing.**
- Input: before the deal, Bo types "Wait, Cy is on the way" in the table talk, and hasn't sent it when Ann deals.
- Right answer: his text stays, since it's the same talk in the same game, and he did nothing to discard it. It does survive a reload before the deal.
- What it did: the field is emptied and loses the focus, and a reload doesn't bring the text back.

**3. On a small phone, a dealt game scrolls sideways whatever the names.**
- Input: Ann and Bo, with the default gap and hands, just after the deal, on a screen 360 wide.
- Right answer: no sideways scrolling, by the same line of NOTES.md.
- What it did: the page scrolls by 1 pixel, by 2 at 344 wide, and by 3 at 320. It fits at 375 and 390.

### For the owner to decide
- **Should two voters be able to hold a vote open for ever?** Of four players, Ann proposes and Bo approves. Cy and Di each step away and come straight back every 100 seconds. After five minutes, Ann still couldn't skip either. She can take the word back, or call the game off as its host. NOTES.md gives two fresh minutes "every time" that someone returns, but its rule 12 says that only a move or a new voter gives a slow player longer.
- **Should a swap round its vowels down?** NOTES.md says that it brings a hand "as near as they can to two vowels in five". A player who holds just B and C, and swaps both, always gets two consonants, though one vowel is nearer. Hands of 4, 9 and 14 likewise stop at 1, 3 and 5 vowels, where 2, 4 and 6 are nearer. That matches the deal's "rounded down", and a test expects it, but it wastes a swap when a vowel is needed most.
- **Should a finished game scroll up to its picture?** In the ticket's case 7, on a screen of 390 by 560, the last word's author has to scroll down to propose it, and then sees none of the 9 ants that cross. At heights of 664 and 844, both the author and the last voter saw all 9.

### What the proofs permit
The program has none of these faults. I put them all into a scratch copy, where `stet prove` still proved all 176 claims, and have corrected README.md to match.
- The deal writes a hand's letters into the shared talk, or gives everyone the same hand. A swap writes the letters that it gave up into the shared talk. `stet test` fails on each of these.
- Games are counted under the wrong key, so that the limit of 100 a day never applies.
- A rematch is looked up by its present code, so that a removal hides it from the other friends.
- A word from an out-of-date screen is accepted. `stet test` passes with that too, and with the same fault in a swap.

## 2027-01-08, at 4ee1bd4
A second look, where the review above didn't go. One cosmetic bug, and no wrong result, lost data, leaked hand or panic. The code hasn't changed since that review, so its three bugs are still open.

### What I tried
All of this was on the built server, with the page in Chromium.
- Upgrades: 160 random games, saved by the builds at 9bf1361, 29c741b, 5f1304f and f6ad96c. Forty were carried through each later one in turn. Every hand, turn, open vote, result and talk was the same afterwards, and they played on. A tab left open across a deploy asked to be reloaded.
- The page against the server: 380 moves made in three live tabs, with a word that fell twice and a full talk. After each, every tab's hand, words, picture, figures and ballot were right. "Propose" agreed with an independent rule on 819 typed words.
- Accounts: joining from an invitation's link, a wrong code, a taken or invited address, a reset link used twice, a session that ends under an open game, two people at one browser, staff acting above their rank, and a call from another site.
- Slow and lost connections: typing during a save, a deal straight after the sliders, and a vote and a swap made offline. A late vote didn't count for the next word.
- Markup and control characters in names and talk, odd links, a hidden tab's title, plain HTTP on a local network, a phone turned sideways, six players, a bridge of 39 words, and a player with 594 games.
- Each data file cut short, altered and removed, and two servers on one folder. Games were only lost with the end of a journal that I cut off, and the log said so.
- Not tried: `stet deploy docker`, and so out/backup, since this copy of Stet lacks the tool that writes them.

### Bugs
**1. A right-to-left name lands in the middle of its owner's message.**
- Input: a player named שרה says "3 letters would be better" in the table talk.
- Right answer: her name, a colon and then the message, as for anyone else, since a name may be in any script.
- What it did: from left to right, the line shows "3", the colon, her name, and then "letters would be better". The saved text is right.

### For the owner to decide
- **Should the page say when a vote is waiting for someone who is away?** Ann plays with Bo, who steps away, and she proposes a word. By NOTES.md it can't pass until he returns. But he reads "turns and votes go on without you", and neither his tab's title nor his first screen says "Your move". She reads "Your friends are voting", with no voter listed.
- **Should a large phone on its side count as a narrow screen?** With a gap of 40, the bridge's letters are in type of 12 pixels on screens up to 896 wide. They drop to 8 at 915 and 932 wide, and are 9 on a tablet 1,024 wide. NOTES.md promises 11 "on a narrow screen".
- **Should a host be able to shut out someone who has just left?** Ann presses Remove on Cy, who leaves before she confirms. Her dialog closes, the code stays the same, and Cy sits down again with it. Only a removal changes the code, so someone who keeps leaving can come back and read the talk until the deal.
- **Should hosting and joining come before the finished games on a phone?** Both forms are below every game that a player has had. After 20 games, on a screen 390 by 844, "Start a bridge" is 2,340 pixels down, and each game adds about 100.
