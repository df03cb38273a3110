import ./samples { loot_of }

const tables = "[chest Box]\nEgg = 1\nCoins = 2\n[chest Bag]\nCoins = 1"
const box_odds = "Each Box holds one of these: Coins (about 66.67%), Egg (about 33.33%)."

fn refreshed(text: Str, loot_text: Str = tables) -> Text {
  loot = loot_of(loot_text)
  refresh(Source { path: "a.md", text }, loot).text catch mistake { "{mistake}" }
}

test "replaces what's between the markers, and nothing else" {
  expect refreshed("""
    # Eggs are 9% off!
    <!-- odds: Box -->
    Stale,
    on two lines.
    <!-- /odds -->
    <!-- odds and ends -->
    <!--odds:Bag-->
    <!--/odds-->
    """)
    == """
      # Eggs are 9% off!
      <!-- odds: Box -->
      {box_odds}
      <!-- /odds -->
      <!-- odds and ends -->
      <!--odds:Bag-->
      Each Bag holds one of these: Coins (100%).
      <!--/odds-->
      """
}

test "keeps a page's indentation, line endings and byte order mark" {
  expect refreshed("\u{feff}  <!-- odds: Box -->\r\n  <!-- /odds -->\r\n")
    == "\u{feff}  <!-- odds: Box -->\r\n  {box_odds}\r\n  <!-- /odds -->\r\n"
}

test "a prize's name can't become markup or a marker" {
  odd_name = "[chest Box]\n*Egg* <!-- /odds --> = 1"
  once = refreshed("<!-- odds: Box -->\n<!-- /odds -->", odd_name)
  expect once.contains(`\*Egg\* &lt;!-- /odds --> (100%)`)
  expect refreshed(once, odd_name) == once
}

test "a lost marker never swallows the prose after it" {
  unclosed = "a.md:1: this odds paragraph has no <!-- /odds -->"
  expect refreshed("<!-- odds: Box -->\nProse.") == unclosed
  expect refreshed("<!-- odds: Box -->\nProse.\n<!-- odds: Bag -->\n<!-- /odds -->") == unclosed
  expect refreshed("Prose.\n<!-- /odds -->") == "a.md:2: this closes no odds paragraph"
}

test "a paragraph that can't be refreshed is a mistake" {
  expect refreshed("<!-- odds: Bin -->\n<!-- /odds -->") == `a.md:1: no chest is named "Bin"`
  near_miss =
    each("> <!-- odds: Box -->", "<!-- Odds : Box -->", "<!-- odds: Box -->2%<!-- /odds -->")
  expect refreshed(near_miss)
    == "a.md:1: expected <!-- odds: CHEST --> or <!-- /odds --> on a line of its own"
}

test "a quoted marker is prose" {
  prose = "Write `<!-- odds: CHEST -->` above it."
  expect refreshed(prose) == prose
}

test "markers that were pasted with no-break spaces don't leave their odds stale" {
  expect refreshed("<!--\u{a0}odds: Box -->\nStale.\n<!--\u{a0}/odds -->").starts_with("a.md:1: ")
}

test "however its markers are spaced or dashed, a paragraph is refreshed or refused" {
  dashes = each("--", "---", "-", "–", "—")
  gap = each("", " ", "\t", "\u{a0}", "\u{3000}", " \u{200b}")
  before_colon = each("", gap)
  page = "<!{dashes}{gap}odds{before_colon}: Box {dashes}>\nStale.\n<!{dashes}{gap}/odds {dashes}>"
  expect refreshed(page) == page.replace("Stale.", box_odds)
    or refreshed(page).starts_with("a.md:1: ")
}

test "the first line that begins a fence breaks a pair, however it's indented or goes on" {
  fence = each("", " ", "\t", "        ") + each("```", "~~~", "````") + each("", "md", "\r")
  expect refreshed("<!-- odds: Box -->\nProse.\n{fence}\nProse.\n```\n<!-- /odds -->")
    .starts_with("a.md:3: a code block can't")
}

test "backticks and tildes that begin no fence, or are outside the pair, break nothing" {
  page = "```\n```\n<!-- odds: Box -->\nBODY\n<!-- /odds -->\n~~~\n"
  expect refreshed(page.replace("BODY", each("``a``", "~~a~~", "a ```", "`~`")))
    == page.replace("BODY", box_odds)
}

test "a marker with no partner is reported as that, even before a fence" {
  expect refreshed("```\n<!-- odds: Box -->\n```")
    == "a.md:2: this odds paragraph has no <!-- /odds -->"
}
