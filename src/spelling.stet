// Catches text that looks like one thing to a person, and would be read as another.

import unicode
import ./source { Place }
import ./syntax { Table }

// The text as a player sees it: with no invisible characters, one plain space between its words,
// and each accent written in one way.
pub fn appearance(text: Str) -> Text {
  var visible = ""
  for char in text.chars {
    if not unicode.is_default_ignorable(char) { visible.push_char(char) }
  }

  unicode.nfc(unicode.words(visible).join(" "))
}

// Names are compared byte by byte, so one that only looks right would lose a route to a prize.
pub fn check_names(tables: [Table]) {
  var table_names = Names {}, prizes = Names {}
  for table in tables {
    table_names.add(table.name, table.place)
    for entry in table.entries {
      if not entry.is_table { prizes.add(entry.name, entry.place) }
    }
  }
}

type Names { spellings: Set<Text> = Set(), by_appearance: Map<Text, Place> = Map() }

fn Names.add(edit self, name: Str, place: Place) {
  if @spellings.has(name) { return }

  seen = appearance(name)
  if seen.starts_with("->") and not name.starts_with("->") {
    fail place.mistake("this arrow has an unusual space or an invisible character")
  }

  if @by_appearance.get(seen) is some(first) {
    fail place.mistake(
      "\"{seen}\" is typed with other spaces, accents or invisible characters at {first}"
    )
  }

  _ = @spellings.add(name)
  @by_appearance[seen] = place
}
