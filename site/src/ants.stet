// The ants, as parts of an SVG picture.

// An ant that stands with its arms out, and has a letter on its belly. It's 40 wide, so a row of
// them hold hands, and its belly is centered on the origin.
pub view LetterAnt(letter: u8) {
  <g>
    <path
      class="limbs"
      d="M-20-22-11-17 0-20 11-17 20-22M-19-7-15-14 0-18 15-14 19-7M-7 12-12 17-10 21h-5M7 12 12 17 10 21h5"
    />
    <path class="limbs" d="M-3-36-6-45-12-46M3-36 6-45 12-46"/>
    <circle class="body" cy="-19" r="5"/>
    <ellipse class="body" cy="-30" rx="9" ry="8"/>
    <path class="eyes" d="M-3.6-31v.1M3.6-31v.1"/>
    <path class="pupils" d="M-3-31v.1M4.2-31v.1"/>
    <circle class="belly" r="16"/>
    <text class="letter" y="7.5">"{Char(letter)}"</text>
  </g>
}

// An ant that's walking to the right, with its feet at the origin.
pub view WalkingAnt(scale: F64 = 1.0) {
  <g transform="scale({scale})">
    <path class="limbs" d="M-9 0-5-6 0-9-1 0M0-9 5-6 8 0M9-14 11-21 16-22M10-13 15-17 19-16"/>
    <ellipse class="body" cx="-10" cy="-10" rx="7.5" ry="5.5"/>
    <ellipse class="body" cy="-9.5" rx="4.5" ry="3"/>
    <circle class="body" cx="8" cy="-11.5" r="4.5"/>
    <circle cx="9.5" cy="-12.5" r="1.3" fill="white"/>
  </g>
}
