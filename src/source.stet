// The text files that people edit, and places in them.

const byte_order_mark = "\u{feff}"

// `path` is relative to the game's folder.
pub data Source { path: Text, text: Text }

pub data Place { path: Text, line: Int }

pub Place is Shown {
  fn text(self) -> Text { "{@path}:{@line}" }
}

// Something in a file that its author has to fix.
pub data Mistake { place: Place, message: Text }

pub Mistake is Shown {
  fn text(self) -> Text { "{@place}: {@message}" }
}

// `text` is the file's bytes from `start` up to the next LF, so it may end with a CR.
pub data Line { place: Place, start: Size, text: Str }

pub spec fn Line.end(self) -> Int { @start + @text.size }

pub spec fn Source.has_line(self, line: Line) -> Bool {
  line.place.path == @path and appears_at(@text, line.text, line.start) and not line.text.has('\n')
}

pub fn Source.lines(self) -> List<Line> {
  claim every line in result { @has_line(line) }

  // No line is left out.
  claim result.size > 0 and result[0].start == @text.size - @text.trim_prefix(byte_order_mark).size
  claim every at in 1..result.size { result[at].start == result[at - 1].end() + 1 }
  claim result[result.size - 1].end() == @text.size

  body = @text.trim_prefix(byte_order_mark)
  var lines = List<Line>(), start = @text.size - body.size
  for text in body.split('\n') {
    invariant if _rest.remaining().size > 0 {
      start <= @text.size and _rest.remaining() == @text.bytes[start..].parts('\n')
    } else {
      start == @text.size + 1 and lines.size > 0
    }

    invariant if lines.size == 0 {
      start == @text.size - body.size
    } else {
      lines[0].start == @text.size - body.size and start == lines[lines.size - 1].end() + 1
    }

    lines.push(Line { place: Place { path: @path, line: lines.size + 1 }, start, text })
    start += text.size + 1
  }

  lines
}

pub fn Place.mistake(self, message: Str) -> Mistake { Mistake { place: self, message } }

// A range of a file's bytes.
pub data Span { start: Size, end: Size } where start <= end

pub data Replacement { span: Span, text: Text }

// The text from `from` on, with just these spans replaced. It's none unless they're in order.
pub spec fn spliced(text: [u8], replacements: [Replacement], from: Int) -> [u8]? {
  decreases replacements.size

  if not 0 <= from <= text.size { return none }
  first = replacements.first() else return text[from..]
  if not from <= first.span.start <= text.size { return none }
  rest = try spliced(text, replacements[1..], first.span.end)
  text[from..first.span.start] + first.text.bytes + rest
}

// Whether `after` is this file with these replacements made, and every other byte kept.
pub spec fn Source.becomes(self, after: Source, replacements: [Replacement]) -> Bool {
  after.path == @path and spliced(@text, replacements, 0) == some(after.text.bytes)
}

// The replacements have to be in order, and can't overlap.
pub fn Source.with_replacements(self, replacements: [Replacement]) -> Source {
  claim @becomes(result, replacements)

  var text = "", copied = 0
  for at, replacement in replacements {
    // What's written so far and what's left to do make up the whole.
    invariant if spliced(@text, replacements[at..], copied) is some(rest) {
      spliced(@text, replacements, 0) == some(text.bytes + rest)
    }

    text += @text[copied..replacement.span.start]
    text += replacement.text
    copied = replacement.span.end
  }

  Source { path: @path, text: text + @text[copied..] }
}
