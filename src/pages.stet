// The odds paragraphs in the Markdown pages that players read:
//
//     <!-- odds: Gold Chest -->
//     Each Gold Chest holds one of these: Coins (98%), Dragon Egg (2%).
//     <!-- /odds -->

part pages_meaning

import unicode
import ./fraction { Fraction }
import ./loot { Loot }
import ./outcomes { table_drop }
import ./percent
import ./source { Line, Replacement, Source, Span }
import ./spelling

data Paragraph { chest: Size, body: Span, indent: Text, line_end: Text }

type Marker = opening(chest: Text) | closing

// Returns the page with each of its odds paragraphs written afresh from `loot`.
pub fn refresh(page: Source, loot: Loot) -> Source {
  claim if succeeds { is_refreshed(page, result, loot) }

  lines = page.lines()
  found = paragraphs(lines, loot)
  var replacements = List<Replacement>()
  for at, paragraph in found {
    invariant replacements.size == at and every done in 0..at {
      replacements[done].span == found[done].body
        and is_true_line(replacements[done].text, loot, found[done].chest)
    }

    sentence = describe(loot, paragraph.chest)
    text = "{paragraph.indent}{sentence}{paragraph.line_end}"
    spec from = paragraph.indent.size
    prove text.bytes[..from] == paragraph.indent
      and text.bytes[from..from + sentence.size] == sentence
      and text.bytes[from + sentence.size..] == paragraph.line_end
    replacements.push(Replacement { span: paragraph.body, text })
  }

  refreshed = page.with_replacements(replacements)
  prove refreshes(page, refreshed, replacements, loot)
  refreshed
}

// The chests that have an odds paragraph on any of these pages.
pub fn published_chests(pages: [Source], loot: Loot) -> Set<Size> {
  Set.of(pages.flat_map(page => paragraphs(page.lines(), loot).map(paragraph => paragraph.chest)))
}

fn paragraphs(lines: [Line], loot: Loot) -> List<Paragraph> {
  claim if succeeds { are_paragraphs(result, lines, loot) }
  claim if succeeds {
    every line in lines { is_covered(line, result) }
  }

  var found = List<Paragraph>(), opened: (Size, Size)? = none
  for at, line in lines {
    // Each opening marker so far has its paragraph, apart from the one that's still open.
    invariant are_paragraphs(found, lines, loot)
    invariant if opened is some((first, chest)) {
      chest < loot.tables.size and is_open(lines, first, at, loot.tables[chest].name)
    }

    invariant every done in 0..at { opened?.0 == done or is_covered(lines[done], found) }

    match marker_on(line) {
      none => {}
      some(:opening(name)) => {
        if opened is not none { break }
        opened = (at, loot.chest_named(name) catch e { fail line.place.mistake("{e}") })
      }
      some(:closing) => {
        (first, chest) = opened.take() else fail line.place.mistake("this closes no odds paragraph")
        check_for_fences(lines, first, at, loot.tables[chest].name)
        found.push(paragraph_between(lines[first], line, chest))
      }
    }
  }

  if opened is some((first, _)) {
    fail lines[first].place.mistake("this odds paragraph has no <!-- /odds -->")
  }

  found
}

// Markers on either side of a code block's edge are being explained, and have prose between them.
fn check_for_fences(lines: [Line], first: Size, last: Size, chest: Str) {
  require first < last < lines.size
  claim succeeds == has_no_fence(lines, first, last)

  for at in first + 1..last {
    text = lines[at].text.trim_start()
    if text.starts_with("```") or text.starts_with("~~~") {
      fail lines[at].place.mistake(
        "a code block can't begin or end between <!-- odds: {chest} --> and <!-- /odds -->"
      )
    }
  }
}

fn paragraph_between(opening: Line, closing: Line, chest: Size) -> Paragraph {
  claim result.chest == chest
    and result.body.start == opening.end() + 1
    and result.body.end == closing.start
  claim result.indent.trim().is_empty() and result.line_end.trim().is_empty()

  Paragraph {
    chest,
    body: Span { start: opening.start + opening.text.size + 1, end: closing.start },
    indent: opening.text[..opening.text.size - opening.text.trim_start().size],
    line_end: if opening.text.ends_with("\r") { "\r\n" } else { "\n" },
  }
}

// Something that's nearly a marker is a mistake, or its odds would go stale without a word.
fn marker_on(line: Line) -> Marker? {
  if not mentions_marker(line.text) { return none }

  if line.text.trim().strip_prefix("<!--") is some(rest)
      and rest.cut_text("-->") is (comment, some("")) {
    if comment.trim() == "/odds" { return :closing }
    if comment.trim().strip_prefix("odds:") is some(name) { return :opening(name.trim()) }
  }

  fail line.place.mistake("expected <!-- odds: CHEST --> or <!-- /odds --> on a line of its own")
}

// A marker that follows a backtick is only being quoted.
fn mentions_marker(line: Str) -> Bool {
  if not line.has('<') { return false }

  seen = spelling.appearance(line).replace("`<!", "").lower_ascii()
  squeezed = unicode.split_where(seen, is_space_or_dash).join("")
  squeezed.contains("<!odds:") or squeezed.contains("<!/odds")
}

fn is_space_or_dash(char: Char) -> Bool {
  char.is_space() or unicode.category(char) is :dash_punctuation
}

fn describe(loot: Loot, chest: Size) -> Text {
  claim is_true_sentence(result, loot, chest)

  prizes = loot.odds(chest).entry_list()
  var items = List<Text>()
  for at, prize in prizes {
    invariant items.size == at
      and every done in 0..at { is_true_item(items[done], prizes[done].key, loot, chest) }

    items.push("{escape(prize.key)} ({percent.show(prize.value)})")
    prove shows(items[at], prize.key, prize.value)
  }

  sentence = "Each {escape(loot.tables[chest].name)} holds one of these: {items.join(", ")}."
  prove lists(sentence, items, loot, chest)
  sentence
}

// Keeps a name from being read as Markdown, or as one of our markers.
fn escape(name: Str) -> Text {
  var escaped = ""
  for char in name.chars {
    match char {
      '<' => escaped += "&lt;"
      '\\' | '`' | '*' | '_' | '[' | ']' | '~' | '&' => escaped += "\\{char}"
      else => escaped.push_char(char)
    }
  }

  escaped
}
