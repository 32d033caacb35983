# Notes

A *proposal* is a word to lay, or a *take-down* of the bridge's last word.

## Rules that always hold
Who may see and do what:
- A **visitor** can only sign in or make an account.
- **Anyone who is signed in** can host a game. With its invitation code, they can see its name, host and gap, and take a seat before the deal.
- A **player** sees their game's bridge, fallen words, votes and talk, their own letters, and how many ants each friend holds.
- The **host** is a player who also sets the gap and the size of a hand, removes players before the deal, and deals.
- **Staff and admins** look after accounts. In games they're like anyone else.

In every game:
1. Nobody sees another player's letters until they're played in a word. Only the player who swapped ever reads a swap's letters, even once the game is over.
2. Nobody spends or changes another player's ants, and nobody spends an ant that they don't hold.
3. Only its players can see or change a game, and nobody is seated by someone else.
4. Only the host sets the gap and deals. The gap and the players are fixed from then on.
5. Someone who was removed from a game isn't shown its new code, and needs it for any later seat there, even if they've been back and left again.
6. A proposal is only made in turn, and in the proposer's own name.
7. Each word after the first begins with the last letters of the one before, and costs just its new letters.
8. Every ant is in just one place: a hand, a word being voted on, the bridge or the water. A word only joins the bridge, or leaves it from its end, by the group's vote. The ants of a word that's taken down fall into the water and never leave it, and no hand changes.
9. Only one word comes down in a turn, and that always leaves more ants in hand than the rest of the gap takes.
10. Nobody votes for someone else, or on their own proposal.
11. Only its proposer or the group's vote drops a proposal from a game in play, and all of its ants then return. Nobody takes back more than two in one turn.
12. When a vote can't go on until someone returns, everyone who could return for it is told.
13. Nobody takes away another player's turn or vote until they've owed it for two minutes. Those start again at the deal, at each move, when a vote closes or someone is left the turn, and at each player's first vote on a proposal. Every return earns that player two minutes of their own, and nothing else gives a slow player longer.
14. After the deal, new ants only come by spending a swap, and no other draw would leave that hand nearer to two vowels in five.
15. A swap's line names just the ants that left the hand and those that joined it, and nothing that happens later changes them.
16. The game ends as soon as the gap is spanned, and its result never changes.
17. The number that cross is three times the shortest overlap of the standing words, or the ants left in all hands if that's smaller.
18. A game is only called off by its host, or by more than half of all its guests, away or not, while the host is away.
19. From 320 wide up, the page never scrolls sideways, and every button stays whole and says what it does, with any name or message.

## Other rules
Before the deal:
- A gap is 10 to 40 ants, and a hand has 8 to 20. A game can't be dealt unless there are more ants than the gap takes.
- A game's name has up to 40 characters, and a player's up to 100. Players' names may repeat.
- One account can host 100 games in a day, by UTC, including rematches, and take any number of seats. It can make 200 calls a second, after a burst of 1,000.
- Only a removal changes the invitation code, so a guest who leaves by themselves can come back with it.
- A deal is refused unless the players, the gap and the size of a hand are as the host's screen showed them.
- Two in five of the ants in a dealt hand are vowels, rounded down.

Words and votes:
- The host goes first, and the others follow in the order that they sat down. Passing never ends a game.
- A move that was made on an out-of-date screen is refused.
- A word has 2 to 20 letters from A to Z, adds at least one, and isn't on the bridge already.
- The first word is paid for in full, and has to be shorter than the gap, so that a bridge always has a joint.
- If a word could overlap in several ways, the longest counts. It may overlap all of the previous one, as ANTHEM does ANT.
- Ants that overshoot the far bank are spent too.
- A proposal needs more than half of the other players who are at the table, so a tie rejects it. One approval is enough if the other voters are away, but it always takes one. A rejection costs the turn.
- A vote closes as soon as its outcome is sure. Until then a voter can change their mind, and the proposer can take the proposal back.
- The first take-back in a turn is free, and words and take-downs count together. The second ends the turn as a pass does, and the page warns of that beforehand. The count starts afresh with each turn, even if that's the same player's because the rest are away.

Take-downs:
- A player can propose taking down the last word whoever laid it, and its author has a vote unless they proposed it. That's refused if the bridge is empty, a vote is open, the game is over, or it would break rule 9, and the page says which.
- The proposer, beforehand, and the voters see the word, how many ants would fall, and the weakest joint and how many could still cross, now and afterwards. During the vote the word stands, and players plan their next one on it.
- A fallen word's joint no longer counts, and the letters that it shared stay. If it was the only word, the rules for a first word apply again. It may be laid again, and is paid for afresh.
- After a take-down, its proposer keeps the turn, unless they're away.
- Once a word has fallen, the game's page shows how many ants have, and lists the fallen words apart, with who laid each and what it cost.

Swaps and the talk:
- Twice in a game, a player can spend their turn to swap up to three ants for new ones. None of those has a letter that was given up in that swap.
- A player's own swap reads "Ann swapped Q, X and Z for A, E and T.", with a letter for every ant and each list in alphabetical order. Anyone else's, or one that an older build saved, reads "Ann swapped 3 ants." A refused swap leaves no line.
- The talk records how each proposed take-down ended, even if that's by the game being called off. A word whose vote ends that way leaves no line.
- A message has up to 200 characters, and can't be blank. A game keeps the newest 200 lines of its talk and moves.

Being away:
- A player can step away, or be marked away by another once their two minutes are up. Turns and votes then go on without them until they come back, and their ants still count.
- While everyone but a proposer is away and the vote has no voter, the proposer reads "Waiting for a friend to come back and vote". The others read "Ann is waiting for a friend to come back and vote." in place of the usual notice, and their tab's title and first screen say "Your move", though they can't be skipped. A proposer who is away too keeps the usual notice, and has no "Your move".

Endings:
- The host can call a game off alone, even while away. No ants cross in a game that's called off.
- While the host is away from a dealt game, a guest can ask to call it off, and it ends once enough are asking. Every player sees who is asking and how many it takes. Play goes on meanwhile, and an ask puts nobody's screen out of date.
- A guest who is away can't ask, but an ask that they've made still counts. A guest can take theirs back, away or not, and all asks lapse when the host returns.
- After a game, the first player to ask for another hosts it, with the same name, gap and size of hand, and the rest can follow them in. Someone who finds it full or already dealt hosts another, which the rest are then offered instead.
- A removal from a rematch shuts out only that player. Their old game offers "Build another bridge", which hosts a separate game and never replaces what the others are offered.
- Games are kept for good, and the first screen lists all of a player's.

The page:
- The picture draws at most 21 ants on each bank, and the figures under it are exact. If the bridge overshoots into their place, the ants that crossed rest on the shore below it, so that they hide no letter.
- On a screen up to 896 wide, a bridge's letters are in type of at least 11 pixels. Its picture scrolls sideways in its own frame if it has to, and goes back to the bridge's end after each move. Once the gap is spanned, it rests with the ants that crossed and the bridge's last letter in view, as do the best bridge and the example on the first screen. Before the deal, it shows the whole gap.
- Long text wraps, and is only cut off where no line can break in it, as in a chain of joined emoji.
- A message that's being typed stays in its field, unsent and with the focus, whatever the other players do, so long as its writer has a seat. It never shows up in another game's talk.
- Wherever a name or a message is set among other words, it stays in one piece and leaves them in order, whichever way it runs. It's saved just as it was typed, but shown without the unseen marks that could break that.
