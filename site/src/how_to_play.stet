// The rules, for someone who is new to the game.
import ../../src/board { PlayedWord }
import ./scene { ScrollingScene }

const example: List<PlayedWord> = [
  PlayedWord { text: "PLANT", overlap: 0, author: 0 },
  PlayedWord { text: "ANTHEM", overlap: 3, author: 1 },
  PlayedWord { text: "EMBRACE", overlap: 2, author: 2 },
  PlayedWord { text: "RACEWAY", overlap: 4, author: 3 },
]

pub view ExampleScene() {
  <ScrollingScene gap={16} words={example} waiting={4} across={6}/>
}

pub view Rules() {
  <ol class="rules">
    <li>
      <strong>"Letters are ants. "</strong>
      "You each hold a secret hand of them, and you all win together."
    </li>
    <li>
      <strong>"Take turns to add a word "</strong>
      "that begins with the end of the last one, and pay only for the new letters. After PLANT, ANTHEM costs H, E and M."
    </li>
    <li>
      <strong>"Your friends are the dictionary. "</strong>
      "If they reject a word, you get its ants back."
    </li>
    <li>
      <strong>"The weakest joint decides. "</strong>
      "Once the gap is spanned, three ants cross for each letter of the shortest overlap, if you have that many left. ANTHEM and EMBRACE share two letters, so six cross."
    </li>
    <li>
      <strong>"A poor word can be taken down. "</strong>
      "On your turn, ask the group to take down the last word. If they agree, its joint no longer counts and you keep the turn, but its ants fall into the water for good. Only one word comes down in a turn, and you must still hold more ants between you than the rest of the gap takes."
    </li>
  </ol>
}
