# Notes

## Open questions about the spec

- **What do the files look like?** The spec names no format. Tables are in `.loot` files and odds
  paragraphs are in Markdown pages, all below one folder. README.md describes both.
- **What does "in proportion" cover?** It's taken to mean the chest as a player sees it: the other
  prizes keep their odds relative to each other, whichever table they're in. So a retune changes the
  entries that lead to the prize as well as the prize's own.
- **Does a lock hold a weight or its odds?** Only the weight. Its odds move when its neighbors do.
- **Should a table that a protected chest shares stop a retune?** Only if there's no way around it.
  The other tables are tried first, though that moves the shared table's prizes together.

## Rules that must always hold

1. The odds that players read are the true odds of the saved tables, over every route.
2. A weight that I locked never changes, and every weight stays a positive whole number.
3. If the odds that I asked for can't be met within the tolerance, nothing is written.
4. A protected chest's odds never change, not even by a hair.
5. My comments, layout and prose survive: only weights and odds paragraphs are rewritten.
6. I'm told about every other chest whose odds a retune changes.
7. A crash or a full disk never leaves me with half a retune.
