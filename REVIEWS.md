# Reviews

## 2027-01-08, at 090d0a5
Three small bugs, all on the page. I found no wrong result, lost ant, leaked hand or panic.

### What I tried
All of this was on the built server, with the page in Chromium.
- 126 random games of 2 to 6 players, against a model written for this review. They had words, votes, take-backs, take-downs, swaps, absences and asks, with stale moves, odd text and a stranger among them, and 28 kills of the server. Every acceptance, refusal, hand, result and swap's letters matched.
- A swap sent again after a kill, six requests for a rematch at once, the 101st game of a day, an admin looking into a game, and a disabled player's open page. The log that I sampled names routes and ids, and no letters.
- Double clicks on six of a game's buttons, waiting two real minutes for "Skip them", a reconnect after a restart, 230 messages, the ticket's case 7, and long names on screens from 320 to 390 wide.

### Bugs, worst first
**1. A long name pushes a phone's page sideways, and cuts off the button for the next game.**
- Input: "Maria Fernanda Rodríguez García" hosts a game with Bo. It ends, and she asks for another. Bo has the finished game open on a screen 390 wide.
- Right answer: everything fits, since NOTES.md says "The page never scrolls sideways", and a name may have 100 characters.
- What it did: "Join Maria Fernanda Rodríguez García's next game" runs out of its card and off the screen, and the page scrolls by 39 pixels. At 320 wide, "Christopher Richardson" is enough, by 30.
- A long name with no spaces does it elsewhere too. One of 100 W's widens the game by 1,047 pixels once that player has laid a word, and their invitation by 1,137. With a game named by 40 W's as its best bridge, that player's first screen is 230 too wide.

**2. The deal wipes a message that a guest is typing.**
- Input: before the deal, Bo types "Wait, Cy is on the way" in the table talk, and hasn't sent it when Ann deals.
- Right answer: his text stays, since it's the same talk in the same game, and he did nothing to discard it. It does survive a reload before the deal.
- What it did: the field is emptied and loses the focus, and a reload doesn't bring the text back.

**3. On a small phone, a dealt game scrolls sideways whatever the names.**
- Input: Ann and Bo, with the default gap and hands, just after the deal, on a screen 360 wide.
- Right answer: no sideways scrolling, by the same line of NOTES.md.
- What it did: the page scrolls by 1 pixel, by 2 at 344 wide, and by 3 at 320. It fits at 375 and 390.

### For the owner to decide
- **Should two voters be able to hold a vote open for ever?** Of four players, Ann proposes and Bo approves. Cy and Di each step away and come straight back every 100 seconds. After five minutes, Ann still couldn't skip either. She can take the word back, or call the game off as its host. NOTES.md gives two fresh minutes "every time" that someone returns, but its rule 12 says that only a move or a new voter gives a slow player longer.
- **Should a swap round its vowels down?** NOTES.md says that it brings a hand "as near as they can to two vowels in five". A player who holds just B and C, and swaps both, always gets two consonants, though one vowel is nearer. Hands of 4, 9 and 14 likewise stop at 1, 3 and 5 vowels, where 2, 4 and 6 are nearer. That matches the deal's "rounded down", and a test expects it, but it wastes a swap when a vowel is needed most.
- **Should a finished game scroll up to its picture?** In the ticket's case 7, on a screen of 390 by 560, the last word's author has to scroll down to propose it, and then sees none of the 9 ants that cross. At heights of 664 and 844, both the author and the last voter saw all 9.

### What the proofs permit
The program has none of these faults. I put them all into a scratch copy, where `stet prove` still proved all 176 claims, and have corrected README.md to match.
- The deal writes a hand's letters into the shared talk, or gives everyone the same hand. A swap writes the letters that it gave up into the shared talk. `stet test` fails on each of these.
- Games are counted under the wrong key, so that the limit of 100 a day never applies.
- A rematch is looked up by its present code, so that a removal hides it from the other friends.
- A word from an out-of-date screen is accepted. `stet test` passes with that too, and with the same fault in a swap.
