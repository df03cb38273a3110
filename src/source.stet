// The text files that people edit, and places in them.

const byte_order_mark = "\u{feff}"

// `path` is relative to the game's folder.
pub data Source { path: Text, text: Text }

pub data Place { path: Text, line: Int }

pub Place is Shown {
  fn text(self) -> Text { "{@path}:{@line}" }
}

// Something in a file that its author has to fix.
pub data Mistake { place: Place, message: Text }

pub Mistake is Shown {
  fn text(self) -> Text { "{@place}: {@message}" }
}

// `text` is the file's bytes from `start` up to the next LF, so it may end with a CR.
pub data Line { place: Place, start: Size, text: Str }

pub fn Source.lines(self) -> List<Line> {
  body = @text.trim_prefix(byte_order_mark)
  var lines = List<Line>(), start = @text.size - body.size
  for text in body.split('\n') {
    lines.push(Line { place: Place { path: @path, line: lines.size + 1 }, start, text })
    start += text.size + 1
  }

  lines
}

pub fn Place.mistake(self, message: Str) -> Mistake { Mistake { place: self, message } }

// A range of a file's bytes.
pub data Span { start: Size, end: Size }

pub data Replacement { span: Span, text: Text }

// The replacements have to be in order, and can't overlap.
pub fn Source.with_replacements(self, replacements: [Replacement]) -> Source {
  var text = "", copied = 0
  for replacement in replacements {
    text += @text[copied..replacement.span.start]
    text += replacement.text
    copied = replacement.span.end
  }

  Source { path: @path, text: text + @text[copied..] }
}
