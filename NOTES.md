# Notes

## Open questions
None.

## Rules that always hold
Who may see and do what:
- A **visitor** can only sign in or make an account.
- **Anyone who is signed in** can host a game. With its invitation code, they can see its name, host and gap, and take a seat before the deal.
- A **player** sees their game's bridge, fallen words, votes and talk, their own letters and what their own swaps traded, and how many ants each friend holds.
- The **host** is a player who also sets the gap and the size of a hand, removes players before the deal, deals, and can call the game off.
- **Staff and admins** look after accounts. In games they're like anyone else.

In every game:
1. Nobody sees another player's letters, until they're played in a word.
2. Nobody spends or changes another player's ants, and nobody spends an ant that they don't hold.
3. Only its players can see or change a game, and nobody is seated by someone else.
4. Only the host sets the gap and deals. The gap and the players are fixed from then on.
5. A word or a take-down is only proposed in turn, and in the proposer's own name.
6. Each word after the first begins with the last letters of the one before, and costs just its new letters.
7. No word joins the bridge until the group approves it. A word only leaves the bridge from its end, by the group's vote, and that changes nobody's hand.
8. Nobody votes for someone else, or on their own proposal.
9. Only its proposer or the group's vote drops a proposal from a game in play, and any ants in it then return.
10. The game ends as soon as the gap is spanned, and its result never changes.
11. The number that cross is three times the shortest overlap of the standing words, or the ants left in all hands if that's smaller.
12. Nobody takes away another player's turn or vote until they've owed it for two minutes. Every return earns that player two minutes, and otherwise only a move or a new voter gives a slow player longer.
13. After the deal, new ants only come by spending a swap.
14. A game is only called off by its host, or by more than half of its guests while the host is away.
15. Someone who was removed from a game only gets back in with its new code.
16. Nobody takes back more than two proposals in one turn, and a word that's taken back returns all of its ants.
17. Every ant is in just one place: a hand, a word being voted on, the bridge or the water. None ever leaves the water.
18. Taking a word down always leaves more ants in hand than the rest of the gap takes.
19. Only one word comes down in a turn.
20. A swap's line never names the wrong ants: they're the ones that left the hand and the ones that joined it.
21. Nothing that happens later changes the letters in a swap's line.
22. When a vote can't go on until someone returns, everyone who could return for it is told.
23. No other draw would leave a swapped hand nearer to two vowels in five.
24. From 320 wide up, the page never scrolls sideways.

## Other rules
- A game has 2 to 6 players, a gap of 10 to 40 ants, and hands of 8 to 20. It can't be dealt unless there are more ants than the gap takes.
- One account can host 100 games in a day, by UTC, including those that it starts after another. There's no limit on taking seats.
- Games are kept for good, and the first screen lists all of a player's. On a phone, the forms for hosting and joining come below them.
- Two players may have the same name.
- One account can make 200 calls a second, after a burst of 1,000.
- Two in five of the ants in a dealt hand are vowels, rounded down. Hands are never refilled.
- The host goes first, and the others follow in the order that they sat down.
- A word has 2 to 20 letters from A to Z, adds at least one, and isn't on the bridge already. There's no dictionary: the group decides.
- The first word is paid for in full, and has to be shorter than the gap, so that a bridge always has a joint.
- If a word could overlap in several ways, the longest counts. It may overlap all of the previous one, as ANTHEM does ANT.
- Ants that overshoot the far bank are spent too.
- A word needs more than half of the other players who are at the table, so a tie rejects it. One approval is enough if the other voters are away or were skipped.
- A rejected word costs the turn. Its ants return, and the next player goes.
- A vote closes as soon as its outcome is sure. Until then a voter can change their mind, and the author can take the word back.
- On their turn, a player can propose taking down the bridge's last word, whoever laid it. That's refused if the bridge is empty, a vote is open, the game is over, or it would break rule 18 or 19, and the page says which.
- A take-down is voted on and taken back as a word is. The word's author has a vote, unless they proposed it. The word stands until the vote passes, and a rejection costs the turn and no ants.
- The proposer, beforehand, and the voters see the word, how many ants would fall, and the weakest joint and how many could still cross, now and afterwards. During the vote, players plan their next word on the bridge as it stands.
- The ants that were paid for a word that's taken down fall into the water, and its joint no longer counts. The letters that it shared stay. If it was the only word, the rules for a first word apply again. A fallen word may be laid again, and is paid for afresh.
- After a take-down, its proposer keeps the turn with two fresh minutes, unless they're away.
- Once a word has fallen, the game's page shows how many ants have, and lists the fallen words apart, with who laid each and what it cost. The talk records how each proposed take-down ended, even if that's by the game being called off.
- The first take-back in a turn is free, whether it's of a word or a take-down, and they count together. The second ends the turn as a pass does, and the page warns of that beforehand. The count starts afresh with each turn, even if that's the same player's because the rest are away. In a game from an older build, it starts at none.
- A player may pass, and passing never ends a game.
- Twice in a game, a player can spend their turn to swap up to three ants for new ones, which aim for the whole number of vowels that's nearest to two in five: 1 in a hand of 2, 2 in 4, 3 in 7, 4 in 9, and so on. None of them has a letter that was given up in that swap.
- A player's own swap reads "Ann swapped Q, X and Z for A, E and T." in their talk: the ants that were given up and then the new ones, each in alphabetical order, with a letter for every ant. Anyone else's swap, or one that an older build saved, gives just the number, as in "Ann swapped 3 ants." Only the player who swapped ever reads the letters, even once the game is over. A refused swap leaves no line.
- A player can step away, and anyone who still owes a move or a vote two minutes after the last one was made can be marked away by another. Turns and votes then go on without them until they come back. Their ants still count, and a proposal always needs at least one friend's approval.
- While a word or a take-down has no voter, because everyone but its proposer is away, the proposer reads "Waiting for a friend to come back and vote". The others read "Ann is waiting for a friend to come back and vote." in place of the usual notice, and their tab's title and first screen say "Your move", though none of them can be skipped. That ends once one of them returns or the proposal is gone. A proposer who is away too keeps the usual notice, and has no "Your move".
- Those two minutes start again when a vote closes or someone is left the turn. Otherwise only a player's first vote on a proposal restarts them, and no coming or going does. Someone who comes back gets two minutes of their own, every time.
- The host can call a game off alone, even while away. No ants cross then.
- While the host is away from a dealt game, a guest can ask to call it off. It ends once more than half of all the guests, away or not, are asking, and if too few are left to agree, it waits. Every player sees who is asking and how many it takes.
- A guest who is away can't ask, but an ask that they've made still counts. A guest can take theirs back, away or not, and all asks lapse when the host returns.
- Play goes on while guests are asking. An ask doesn't restart the two minutes, or put anyone's screen out of date.
- A move that was made on an out-of-date screen is refused.
- Only a removal changes the invitation code, so a guest who leaves by themselves can come back with it. A removed player isn't shown the new one, and needs it for any later seat in that game, even if they've been back and left again.
- A deal is refused unless the players, the gap and the size of a hand are as the host's screen showed them.
- After a game, the first player to ask for another hosts it, and the rest can follow them in. Someone who finds it full or already dealt hosts another, which the rest are then offered instead.
- A removal from a rematch shuts out only that player. Their old game offers "Build another bridge", which hosts a separate game and never replaces what the others are offered. A rematch that an older build closed by a removal stays closed.
- The picture draws at most 21 ants on each bank, and the figures under it are exact. If the bridge overshoots into their place, the ants that crossed rest on the shore below it, so that they hide no letter.
- On a narrow screen, which is one up to 896 wide, a bridge's letters are in type of at least 11 pixels. Its picture scrolls sideways if it has to, and goes back to the bridge's end after each move. Once the gap is spanned, it rests with the ants that crossed and the bridge's last letter in view, as do the best bridge and the example on the first screen. A finished game doesn't scroll the page up to its picture. Before the deal, the picture has no letters, and shows the whole gap.
- From 320 wide up, every screen fits with any name or message, and every button stays whole and says what it does. Long text wraps, and is only cut off where no line can break in it, as in a chain of joined emoji.
- A message that's being typed stays in its field, unsent and with the focus, whatever the other players do, so long as its writer has a seat. It never shows up in another game's talk.
- Wherever a name or a message is set among other words, it stays in one piece and leaves them in order, whichever way it runs. It's saved just as it was typed, but shown without the unseen marks that could break that.
- A game keeps the newest 200 lines of its talk and moves.
