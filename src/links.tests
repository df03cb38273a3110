// Runs the real main on games that have a symbolic link.

import file_details
import server/scenarios { main_host, read_file, run_command, write_file }
import ./main

const box = "[chest Box]\nEgg = 1\nCoins = 9"
const protected_crate = "[chest Crate] protected\n-> Box = 1"
const stale_page = "<!-- odds: Box -->\nStale.\n<!-- /odds -->"

fn with_box(scene: fn()) {
  scenarios.run(main.main, autostart: false, files: [("game/box.loot", box)], scene)
}

fn link(at: Path, to: Path) {
  main_host().run_function(() => file_details.make_symlink(to, at))
}

test "a protected chest in a linked folder isn't altered" with scenarios {
  with_box(() => {
    write_file("retail/crate.loot", protected_crate)
    link("game/retail", to: "../retail")
    expect run_command("game set Box Egg 2%").exit_code == 3
    expect read_file("game/box.loot") == box
  })
}

test "a linked page that's stale isn't called up to date" with scenarios {
  with_box(() => {
    write_file("site/odds.md", stale_page)
    link("game/odds.md", to: "../site/odds.md")
    expect run_command("game publish --check").exit_code == 3
  })
}
