// The picture of the gap, with the bridge so far and the ants on either bank.
import page
import ../../src/board { PlayedWord }
import ./ant_counts { total_cost }
import ./ants { LetterAnt, WalkingAnt }
import ./geometry { Chain, Joint, Span, crowd_spot, ground, max_crowd, sag }
import ./landscape { Landscape, Shore }

// A scene whose letters can be read on a phone, where it scrolls sideways. It goes back to the
// bridge's end whenever that or `step` changes, and on to the ants that have crossed, if any have.
pub view ScrollingScene(
  gap: Int,
  words: List<PlayedWord>,
  waiting: Int,
  draft: PlayedWord? = none,
  across: Int = 0,
  step: Int = 0,
) {
  var id = page.uuid()
  live drawn = if draft is some(word) { words + [word] } else { words }
  live span = Span(gap, total_cost(@drawn))

  task follow_end {
    restart on @drawn, words, across, step

    loop {
      _ = await Window.next_frame()
      newest = @drawn.last()?.text.size else 0
      show_end("scene-{@id}", @span, newest, end: total_cost(words), across)

      // A phone's height changes as its keyboard or its address bar comes and goes.
      (width, _) = Window.size()
      while Window.size().0 == width { await Window.wait_for(["resize"]) }
    }
  }

  <div id="scene-{@id}" class="scene-frame" style.--legible-width="{@span.legible_width()}px">
    <Scene gap={gap} words={words} waiting={waiting} draft={draft} across={across}/>
  </div>
}

fn show_end(frame_id: Str, span: Span, newest: Int, end: Int, across: Int) {
  frame = page.rect("#{frame_id}") else return
  picture = page.rect("#{frame_id} svg") else return
  if picture.width <= frame.width { return }
  scale = picture.width / 1000.0
  left = span.frame_start(frame.width / scale, newest, end, across) * scale
  Window.scroll(frame_id, left.to_int_clamped(0, 100_000), 0)
}

// `draft` is a word that's being typed or voted on, which is drawn faintly.
pub view Scene(
  gap: Int,
  words: List<PlayedWord>,
  waiting: Int,
  draft: PlayedWord? = none,
  across: Int = 0,
) {
  live built = Chain(words)
  live chain = if draft is some(word) { Chain(words + [word]) } else { @built }
  live span = Span(gap, @chain.links.size)
  live weakest = @built.joints.map(joint => joint.overlap).min()

  <svg
    class="scene"
    viewBox="0 30 1000 240"
    role="img"
    aria-label="A gap of {gap} ants, with {@built.links.size} in the bridge"
  >
    <Landscape near_edge={@span.near_edge()}/>
    if across > 0 and not @span.leaves_room_on_bank() { <Shore/> }
    for place in @chain.links.size..gap {
      center = F64(place) + 0.5
      <circle class="vacancy" cx={@span.x(center)} cy={@span.y(center)} r={@span.pitch * 0.3}/>
    }
    for place, link in @chain.links key place {
      center = F64(place) + 0.5
      <g transform="translate({@span.x(center)} {@span.y(center)}) scale({@span.pitch / 40.0})">
        <g
          class="bridge-ant seat-{link.author}"
          class.shared={link.is_shared}
          class.draft={place >= @built.links.size}
        >
          <LetterAnt letter={link.letter}/>
        </g>
      </g>
    }
    // Going backward keeps a joint's brace from covering the number of the one before it.
    for joint in @built.joints.reversed() {
      <JointMark span={@span} joint={joint} is_weakest={joint.overlap == @weakest}/>
    }
    for index in 0..min(waiting, max_crowd) {
      (x, y) = crowd_spot(index)
      <g class="waiting-ant" transform="translate({x} {y})"><WalkingAnt scale={0.64}/></g>
    }
    <March span={@span} count={min(across, max_crowd)}/>
  </svg>
}

// A brace under the shared ants, with their number.
view JointMark(span: Span, joint: Joint, is_weakest: Bool) {
  (start, end) = (F64(joint.end - joint.overlap) + 0.15, F64(joint.end) - 0.5)
  radius = min(12.0, span.pitch / 2.0)
  (x, drop) = (span.x(end), span.pitch * 0.6 + radius)
  y = span.y(end) + drop

  <g class="joint" class.weakest={is_weakest}>
    <line x1={span.x(start)} y1={span.y(start) + drop} x2={x} y2={y}/>
    <circle cx={x} cy={y} r={radius}/>
    <text x={x} y={y + 5.0}>"{joint.overlap}"</text>
  </g>
}

// The ants that get across walk over the heads of the bridge, one after another.
view March(span: Span, count: Int) {
  <g
    style.--near="{span.near_edge()}px"
    style.--far="{span.far_edge()}px"
    style.--heads="{ground - span.pitch * 1.45}px"
    style.--sag="{sag}px"
  >
    for index in 0..count {
      (x, y) = span.resting_spot(index)
      <g
        class="crossing-ant"
        style.--x="{x}px"
        style.--y="{y}px"
        style.animation-delay="{index * 300}ms"
      >
        <WalkingAnt scale={0.64}/>
      </g>
    }
  </g>
}
