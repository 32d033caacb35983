// A player's own ants, which they can tap to spell with.
import ../../share/letters { count_of }
import ./ants { LetterAnt }

// `used` has the ants that have been picked already.
pub view Hand(ants: Text, seat: Int, used: List<u8>, on.pick: u8) {
  <div class="hand seat-{seat}" role="group" aria-label="Your ants">
    for position, letter in ants.bytes key position {
      <button
        type="button"
        class="plain"
        aria-label="Pick {Char(letter)}"
        disabled={count_of(ants.bytes[..position], letter) < count_of(used, letter)}
        on.click={on.pick(letter)}
      >
        <svg viewBox="-22 -49 44 73" aria-hidden="true"><LetterAnt letter={letter}/></svg>
      </button>
    }
    if ants.is_empty() {
      <p class="muted">"You've played all of your ants. You still have a vote."</p>
    }
  </div>
}
