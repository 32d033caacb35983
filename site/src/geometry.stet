// Where things go in the picture of the gap, which is 1,000 wide.
import ../../src/board { PlayedWord }

pub const ground = 140.0
pub const shore = 252.0
pub const sag = 36.0
const middle = 500.0

// `pitch` is the width of one ant.
pub data Span { gap: Int, ant_count: Int, pitch: F64 }

// The ants shrink until both banks show, and so do any ants that overshoot the far one.
pub fn Span.new(gap: Int, ant_count: Int) -> Span {
  past_middle = F64(max(gap, ant_count)) - F64(gap) / 2.0
  Span { gap, ant_count, pitch: min(48.0, min(720.0 / F64(gap), 490.0 / past_middle)) }
}

// A place is counted in ants from the near bank.
pub fn Span.x(self, place: F64) -> F64 { middle + (place - F64(@gap) / 2.0) * @pitch }

// The height of an ant's belly. The chain hangs in a curve between the banks.
pub fn Span.y(self, place: F64) -> F64 {
  along = min(place / F64(@gap), 1.0)
  ground - @pitch / 2.0 + sag * 4.0 * along * (1.0 - along)
}

pub fn Span.near_edge(self) -> F64 { @x(0.0) }
pub fn Span.far_edge(self) -> F64 { @x(F64(@gap)) }

// How many pixels wide the picture has to be for its letters to be in type of 12. A letter is 21 on
// an ant that's 40 wide.
pub fn Span.legible_width(self) -> F64 { 1000.0 * 12.0 / (21.0 * @pitch / 40.0) }

// Where the left edge of a frame goes, if it only shows `width` of the picture. It's centered on
// all the ants if they fit, or else on the `newest` few, but never loses the place `end`.
// Ants that are `across` rest at the picture's right edge, so then it goes all the way there.
pub fn Span.frame_start(self, width: F64, newest: Int, end: Int, across: Int = 0) -> F64 {
  if across > 0 { return 1000.0 - width }
  first = if F64(@ant_count) * @pitch <= width { 0 } else { @ant_count - newest }
  centered = @x(F64(first + @ant_count) / 2.0) - width / 2.0
  min(max(centered, @x(F64(end) + 0.5) - width), @x(F64(end - 1)))
}

// `is_shared` says that the ant is part of a joint.
pub data Link { letter: u8, author: Int, is_shared: Bool = false }

// A joint covers the `overlap` ants before the place `end`.
pub data Joint { key end: Int, overlap: Int }

pub data Chain { links: List<Link> = [], joints: List<Joint> = [] }

pub fn Chain.new(words: [PlayedWord]) -> Chain {
  var chain = Chain {}
  for word in words {
    end = chain.links.size
    if word.overlap > 0 { chain.joints.push(Joint { end, overlap: word.overlap }) }
    for place in end - word.overlap..end { chain.links[place].is_shared = true }
    for letter in word.text.bytes[word.overlap..] {
      chain.links.push(Link { letter, author: word.author })
    }
  }

  chain
}

// A crowd is a pyramid with this many ants along the bottom.
const crowd_base = 6
pub const max_crowd = crowd_base * (crowd_base + 1) / 2

// Where an ant stands in a crowd on the near bank.
pub fn crowd_spot(index: Int) -> (F64, F64) {
  require index < max_crowd

  var row = 0, column = index
  while column >= crowd_base - row {
    column -= crowd_base - row
    row += 1
  }

  (F64(15 + column * 22 + row * 11), ground - F64(row * 11))
}

// The crowd on the far bank takes up everything to the right of this.
const far_crowd_edge = 860.0

pub fn Span.leaves_room_on_bank(self) -> Bool {
  @ant_count <= @gap or @x(F64(@ant_count)) <= far_crowd_edge
}

// The ants that have crossed rest on the far bank, or on the shore below if the bridge is in the
// way.
pub fn Span.resting_spot(self, index: Int) -> (F64, F64) {
  (x, y) = crowd_spot(index)
  (996.0 - x, if @leaves_room_on_bank() { y } else { y + shore - ground })
}

test "every ant is inside the picture, however far the last word overshoots" {
  (gap, overshoot) = (each(10, 18, 40), each(0, 1, 18))
  span = Span(gap, gap + overshoot)
  expect span.near_edge() >= 140.0 and span.x(F64(gap + overshoot)) < 1000.0
}

test "no ant comes to rest on a letter, or outside the picture, whatever the gap and overshoot" {
  (gap, overshoot) = (each(10..=40), each(0..=18))
  span = Span(gap, gap + overshoot)
  for index in 0..max_crowd {
    // A walking ant reaches 12 to each side of its feet, and 15 above them.
    (x, y) = span.resting_spot(index)
    expect span.far_edge() < x < 988.0 and 45.0 < y < 270.0
    for place in 0..gap + overshoot {
      (center, belly) = (F64(place) + 0.5, span.pitch * 0.4)
      is_beside = (x - span.x(center)).abs() > belly + 12.0
      expect is_beside or y - 15.0 > span.y(center) + belly or y < span.y(center) - belly
    }
  }
}

test "a narrow frame always shows the bridge's end, and as much of the newest word as fits" {
  (gap, draft) = (each(10, 18, 40), each(0, 1, 19))
  for end in 1..gap + if draft == 0 { 19 } else { 0 } {
    span = Span(gap, end + draft)
    width = 390.0 * 1000.0 / span.legible_width()
    for newest in draft + 1..=min(20, end + draft) {
      start = span.frame_start(width, newest, end)
      shown = if newest <= 15 { (end + draft - newest, end + draft) } else { (end - 1, end) }
      expect start <= span.x(F64(shown.0)) and span.x(F64(shown.1)) <= start + width
    }
  }
}

test "a narrow frame shows the last letter and every ant that crossed, whatever the overshoot" {
  (gap, overshoot) = (each(10..=40), each(0..=18))
  (end, span) = (gap + overshoot, Span(gap, gap + overshoot))

  // The first of these is a small phone's, less the margins of the first screen.
  for pixels in [288.0, 390.0] {
    width = pixels * 1000.0 / span.legible_width()
    for across in 1..=max_crowd {
      start = span.frame_start(width, newest: overshoot + 2, end, across)
      expect start <= span.x(F64(end - 1)) and span.x(F64(end)) <= start + width
      for index in 0..across {
        (x, _) = span.resting_spot(index)
        expect start <= x - 12.0 and x + 12.0 <= start + width
      }
    }
  }
}
