// Runs the real main on games that have a symbolic link.

import file_details
import system { any_path }
import server/scenarios { main_host, read_file, run_command, write_file }
import ./commands { with_files }

const box = "[chest Box]\nEgg = 1\nCoins = 9"
const protected_crate = "[chest Crate] protected\n-> Box = 1"
const stale_page = "<!-- odds: Box -->\nStale.\n<!-- /odds -->"

fn with_box(scene: fn()) { with_files([("game/box.loot", box)], scene) }

fn link(at: Path, to: Path) {
  main_host().run_function(() => file_details.make_symlink(to, at))
}

test "a protected chest in a linked folder isn't altered" with scenarios {
  with_box(() => {
    write_file("retail/crate.loot", protected_crate)
    link("game/retail", to: "../retail")
    expect run_command("game set Box Egg 2%").exit_code == 3
    expect read_file("game/box.loot") == box
  })
}

test "a linked page that's stale isn't called up to date" with scenarios {
  with_box(() => {
    write_file("site/odds.md", stale_page)
    link("game/odds.md", to: "../site/odds.md")
    expect run_command("game publish --check").exit_code == 3
  })
}

table Home | folder: Str    | from_game: Str {
  in_sight | "game/shared"  | "shared"
  hidden   | "game/.vendor" | ".vendor"
  outside  | "elsewhere"    | "../elsewhere"
}

type Way = same_name | other_name | folder | two_links

// Keeps a file at `home`, and has the game show it under `name`.
fn link_in(name: Str, text: Str, home: Home, way: Way) -> Text {
  real_name: Text = if way is :other_name { "{name}.txt" } else { name }
  write_file("{home.folder}/{real_name}", text)
  match way {
    :same_name | :other_name => link("game/{name}", to: any_path("{home.from_game}/{real_name}"))
    :folder => link("game/season.4", to: any_path(home.from_game))
    :two_links => {
      link("game/.current", to: any_path(home.from_game))
      link("game/season", to: ".current")
    }
  }

  "{home.folder}/{real_name}"
}

test "whatever a link shows is either taken into account, or stops the command" with scenarios {
  home = each(Home.all)
  way = each(Way.all)
  is_table = each(false, true)
  with_box(() => {
    (name, text) = if is_table { ("crate.loot", protected_crate) } else { ("odds.md", stale_page) }
    path = link_in(name, text, home, way)
    is_read_anyway =
      home is :in_sight and (way is :folder | :two_links or (way is :same_name and not is_table))

    exit_code = run_command("game set Box Egg 2%").exit_code
    if is_read_anyway and not is_table {
      expect exit_code == 0 and read_file(path)?.contains("Egg (2%)") == true
    } else {
      expect exit_code == if is_read_anyway { 1 } else { 3 }
      expect read_file("game/box.loot") == box and read_file(path) == text
    }
  })
}

test "a link that hides no table or page is no obstacle" with scenarios {
  destination = each("art/egg.png", ".cache/egg.png", "art", ".", "missing", "alias", "box.loot/a")
  with_box(() => {
    write_file("game/art/egg.png", "")
    write_file("game/.cache/egg.png", "")
    link("game/alias", to: any_path(destination))
    expect run_command("game set Box Egg 2%").exit_code == 0
  })
}
