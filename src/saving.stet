// Which files a command replaces, and with what.

import io
import ./folder { Files }
import ./journal { Edit }
import ./loot { Loot }
import ./pages
import ./source { Source }

// The only thing that can be saved. `files` are as they were read, and `loot` is what's published.
pub type Plan {
  pub readonly edits: List<Edit>,
  pub readonly files: ProofOnly<Files>,
  pub readonly loot: ProofOnly<Loot>,
}
  claim publishes(@edits, @files, @loot)

// Whether these edits leave the folder with `loot`'s table files, and with its true odds on every
// page. There's no other edit.
pub spec fn publishes(edits: [Edit], files: Files, loot: Loot) -> Bool {
  any new_pages: List<Source> { saves(edits, files, loot, new_pages) }
}

spec fn saves(edits: [Edit], files: Files, loot: Loot, new_pages: [Source]) -> Bool {
  loot.files.size == files.tables.size
    and new_pages.size == files.pages.size
    and (every at, page in files.pages { pages.is_refreshed(page, new_pages[at], loot) })
    and turn_into(edits, files.tables + files.pages, loot.files + new_pages)
}

// Each file that differs has an edit, and each edit is for a file that differs.
spec fn turn_into(edits: [Edit], before: [Source], after: [Source]) -> Bool {
  before.size == after.size
    and (every at, file in before {
      after[at] == file or any each in edits { is_edit(each, file, after[at]) }
    })
    and every each in edits {
      any at, file in before { is_edit(each, file, after[at]) }
    }
}

spec fn is_edit(change: Edit, before: Source, after: Source) -> Bool {
  change.path == before.path
    and change.path == after.path
    and before != after
    and change.before == before.text
    and change.after == after.text
}

// `loot` has the tables that the folder is to have, which are either its own or retuned from them.
pub fn Plan.of(files: Files, loot: Loot) -> Plan {
  proved require has_same_paths(files.tables, loot.files)
  claim if succeeds { result.files == files and identical(result.loot, loot) }

  var new_pages = List<Source>()
  for at, page in files.pages {
    invariant new_pages.size == at
      and every done in 0..at { pages.is_refreshed(files.pages[done], new_pages[done], loot) }

    new_pages.push(pages.refresh(page, loot))
  }

  edits = edits_between(files.tables + files.pages, loot.files + new_pages)
  Plan { edits, files: proof_only(files), loot: proof_only(loot) }
}

pub fn Plan.save(self, root: io.Folder) {
  claim before journal.commit(_, saved) { saved == @edits }
  claim if succeeds { journal.commit returned _ }

  journal.commit(root, @edits)
}

pub spec fn has_same_paths(before: [Source], after: [Source]) -> Bool {
  before.size == after.size and every at, file in before { after[at].path == file.path }
}

fn edits_between(before: [Source], after: [Source]) -> List<Edit> {
  proved require has_same_paths(before, after)
  claim turn_into(result, before, after)

  var found = List<Edit>()
  for at, file in before {
    if after[at] != file {
      found.push(Edit { path: file.path, before: file.text, after: after[at].text })
    }
  }

  found
}
