// What a game's players have said and done.
import icons { Icon }
import ../../src/talk { Line }
import ./ant_counts { ants_phrase }
import ./isolation { Isolated }

pub view TableTalk(game_id: Text, lines: List<Line>) {
  var sent_count = 0

  <div class="card stack">
    <h2>"Table talk"</h2>
    <div class="lines" role="log" aria-label="Messages and moves" tabindex="0" follow={@sent_count}>
      if lines.is_empty() {
        <span class="muted">"Plot together, or argue that it's a real word."</span>
      }
      for line in lines {
        <p class="seat-{line.seat else -1}" class.said={line.event is :said(_)}>
          <Sentence line={line}/>
        </p>
      }
    </div>
    <form
      key={game_id}
      on.submit={
        await Server.talk.say(game_id, form)
        form.reset()
        @sent_count += 1
      }
    >
      <div class="writing">
        <div>
          <input
            name="message"
            aria-label="Message"
            placeholder="Say something"
            required
            autocomplete="off"
          />
        </div>
        <button class="icon" aria-label="Send"><Icon name={icons.send}/></button>
      </div>
    </form>
  </div>
}

// Every line begins with its player's name, except a rejection, which ends with it.
view Sentence(line: Line) {
  if line.event is :got_rejection(word) { "{word} was rejected, and its ants went back to " }
  <Isolated text={line.name}/>
  match line.event {
    :said(message) => { ": "<Isolated text={message}/> }
    :got_approval(word) => " added {word} to the bridge."
    :got_rejection(_) => "."
    :took_back(word) => " took back {word}."
    :passed => " passed."
    :went_away => " is away."
    :came_back => " is back."
    :swapped(count) => match line.trade {
      some(trade) => " swapped {listed(trade.given_up)} for {listed(trade.drawn)}."
      none => " swapped {ants_phrase(count)}."
    }
    :proposed_take_down(word, outcome) => match outcome {
      :approved => " had {word} taken down, and its ants fell into the water."
      :rejected => " proposed taking down {word}, but the group kept it."
      :taken_back => " took back the proposal to take down {word}."
      :called_off => " proposed taking down {word}, but the game was called off."
    }
  }
}

fn listed(ants: [u8]) -> Text {
  names = ants.map(ant => "{Char(ant)}")
  if names.size < 2 { return names.join("") }
  "{names[..names.size - 1].join(", ")} and {names[names.size - 1]}"
}

expect listed("Q") == "Q"
expect listed("UU") == "U and U"
expect listed("QXZ") == "Q, X and Z"
