# Notes

## Rules that must always hold
1. No two panels have the same name, and two names that I enter are the same if they tidy to the
   same name. No two circuits take the same half of a space in one panel, by any of their poles.
2. Every circuit's panel exists, every outlet's circuit exists, and no circuit has a pole beyond its
   panel's size, even after a crash.
3. Deleting a record deletes everything beneath it, and nothing else.
4. Keys, references and sizes are judged at the end of a transaction, so I can swap two breakers, or
   enter an outlet first. Ids are judged at their step, and a delete acts at its step. So
   `add outlet o c`, `delete circuit c`, `add circuit c p 2` commits without the outlet.
5. A refused transaction changes nothing, and tells me which records are at fault. No shared half of
   a space gets two lines in one refusal.
6. Once I'm told that a transaction is committed, it's there, whenever the program is killed. One
   that was interrupted is there whole or not at all.
7. Damaged files are reported, and never shown as a schedule or written over.
8. In a panel with a size, the schedule shows a space or a half as free exactly when no circuit
   takes it.
9. Every transaction that's committed is one that I wrote, word for word. An id or a label that I
   type with no backslash, and no quote mark at its start, is saved exactly as typed or is refused.
10. The files of every store that an earlier version could open still open, with the same records.
11. Nothing in a note is ever run, and a note never affects another line.
12. A run never changes any store but the one that it opened.

## Other rules
- Ids are compared exactly. A panel, a circuit and an outlet may all have the same id.
- A transaction that's refused over an id names only the first such step, and no other fault.
- A `commit` with no steps is acknowledged, and takes a number like any other.
- No word may have a control character in it.
- A script's lines end with LF or CR LF. A line that has a CR within it, or isn't UTF-8, is an
  error, even if that's only in a comment or a note.
- No note begins after an escaped space, so `Lamp\ #2` is `Lamp #2`. Nor does one begin in a
  quotation that's left open, which a quote mark after the `#` can close.
- Spaces of any Unicode kind aren't text, so a note of only those is refused where `#` alone is.
- A size may have leading zeros, as a pole may. `none` has to be in lower case, and is accepted for
  a panel that has no size.
- Panels are printed in order of name, and outlets of id, compared as text.
- The lines for shared positions go by the first id that each names, then by space, A before B.
- If one panel's name is another's id, `show` prints the one with that name.
- When `show` tidies its word, a tab or a line break there counts as a space.
- An open session carries on from whichever head it finds in its folder, even an older one.
- A folder that's moved or removed counts as replaced, even if nothing takes its place.
- A store's head or log may be a symbolic link to a file in its folder, but not to one outside it.
- A commit removes any file in the store that's named `log.N` and isn't the log in use.
