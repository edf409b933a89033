# Notes

## Open questions about the spec
- Does anyone read a store whose folder they may enter but not list (mode 711)? To keep to one
  folder, every command now opens it, which takes permission to list it. `show` and `check` didn't
  need that before. I took rule 10 to be about a store's files, and not its folder's permissions.

## Rules that must always hold
1. No two panels have the same name, and no two circuits ever take the same half of a space in one
   panel, by any of their poles.
2. Every circuit's panel exists, and so does every outlet's circuit, even after a crash.
3. Deleting a record deletes everything beneath it, and nothing else.
4. Only how a transaction ends is judged, so I can swap two breakers, or enter an outlet first.
5. A refused transaction changes nothing, and tells me which records are at fault.
6. Once I'm told that a transaction is committed, it's there, whenever the program is killed. One
   that was interrupted is there whole or not at all.
7. Damaged files are reported, and never shown as a schedule or written over.
8. Two names that I enter, and that tidy to the same name, are never both in a store.
9. An id or a label that I type with no backslash, and no quote mark at its start, is saved exactly
   as typed or is refused.
10. Every store that an earlier version could open still opens, with the same records.
11. No circuit has a pole beyond its panel's size, even after a crash.
12. In a panel with a size, the schedule shows a space or a half as free exactly when no circuit
    takes it.
13. Nothing in a note is ever run, and a note never affects another line.
14. No shared half of a space gets two lines in one refusal.
15. A run never changes any store but the one that it opened.
16. Every transaction that's committed is one that I wrote, word for word.

## Other rules
- The user chooses ids, and each is judged at its step. Adding one that's in use, or changing or
  deleting one that isn't, refuses the transaction whatever its later steps do.
- A delete takes what's beneath it at that step, and adding the record again brings nothing back.
  So `add outlet o c`, `delete circuit c`, `add circuit c p 2` commits without the outlet.
- Ids are compared exactly. A panel, a circuit and an outlet may all have the same id.
- An id or a panel's name can't be blank, and no word may have a control character in it.
- A `$` is an ordinary character, so a shell's `$'…'` is no quotation.
- A script's lines end with LF or CR LF. A CR within a line is an error, even in a comment or a note.
- A line that isn't UTF-8 is an error, even if that's only in a comment or a note.
- An escaped space is part of its word, so no note begins after it. `Lamp\ #2` is `Lamp #2`.
- Spaces of any Unicode kind aren't text, so a note of only those is refused where `#` alone is.
- A quotation that's left open runs on over any `#`, so a quote mark after that can close it.
- A transaction that's refused over an id names only the first such step, and no other fault.
- A `commit` with no steps is acknowledged, and takes a number like any other.
- An open session carries on from whichever head it finds in its folder, even an older one.
- A folder that's moved or removed counts as replaced, even if nothing takes its place.
- A session that finds its log damaged stops, even though it still has the records in memory.
- Panels are printed in order of name, and outlets of id, compared as text.
- The lines for shared positions go by the first id that each names, then by space, A before B.
- A size may have leading zeros, as a pole may. `none` has to be in lower case.
- `size panel ID none` is accepted for a panel that has no size.
- A circuit that's beyond its panel's size is still named for any clash that it has there.
- If one panel's name is another's id, `show` prints the one with that name.
- When `show` tidies its word, a tab or a line break there counts as a space.
- A store's head or log may be a symbolic link to a file in its folder, but not to one outside it.
- A commit removes any file in the store that's named `log.N` and isn't the log in use.
