// Showing what people have written, which may run right to left, in one piece among other words.

pub view Isolated(text: Str) { <bdi>{contained(text)}</bdi> }

pub view NameList(names: List<Text>, separator: Str) {
  for position, name in names key position {
    if position > 0 { {separator} }
    <Isolated text={name}/>
  }
}

// Does the same with two unseen marks, for a title, which can't hold markup.
pub fn isolated(text: Str) -> Text {
  // No character before the Hebrew ones runs right to left, or changes the direction.
  if text.char_list().all(character => character < '\u{590}') { return text }
  "\u{2068}{contained(text)}\u{2069}"
}

// Leaves out what could end the isolation early or late: its own marks, and a paragraph's end.
fn contained(text: Str) -> Text {
  var kept = ""
  for character in text.chars {
    match character {
      '\u{2066}'..='\u{2069}' => {}
      '\u{1C}'..='\u{1E}' | '\u{85}' | '\u{2029}' => kept.push(' ')
      else => kept.push_char(character)
    }
  }

  kept
}

expect isolated("Río Creek") == "Río Creek"
expect isolated("ש\u{2069}ר\u{2029}ה") == "\u{2068}שר ה\u{2069}"
