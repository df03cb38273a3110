// Helpers for the tests that run the real main on a simulated machine.

import server/scenarios { CommandResult, write_file }
import ./main

// Each file is a path and its text.
pub fn with_files(files: [(Str, Str)], scene: fn()) {
  scenarios.run(main.main, autostart: false, () => {
    for (path, text) in files { write_file(path, text) }
    scene()
  })
}

pub fn with_game(text: Str, scene: fn()) { with_files([("game/a.loot", text)], scene) }

// A page that has just Gold's odds paragraph.
pub fn gold_page(prizes: Str) -> Text {
  "<!-- odds: Gold -->\nEach Gold holds one of these: {prizes}.\n<!-- /odds -->\n"
}

pub fn failure(exit_code: Int, message: Str) -> CommandResult {
  CommandResult { exit_code, stderr: "retune: {message}\n" }
}

pub fn refusal(reason: Str) -> CommandResult { failure(1, "{reason}. Nothing was written.") }
