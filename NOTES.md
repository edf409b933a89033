# Notes

## Open questions about the spec
- **How does one record refer to another?** Names and positions can change, and an outlet can be
  entered before its circuit exists, so each record has an id that the user chooses. Names,
  positions and references are judged at commit. An id isn't: adding one that's in use, or changing
  or deleting one that isn't, refuses the transaction whatever its later steps do. The refusal then
  names no other fault. The alternative is to count an id as a key, and judge it at commit too.
- **When does a delete take what's beneath it?** At that step, and not at commit. Move a circuit
  out of a panel before you delete the panel. Adding the panel again doesn't bring anything back.
  So `add outlet o c`, `delete circuit c`, `add circuit c p 2` commits without the outlet, even if
  it was meant for the new circuit. The alternative is to refuse a delete that takes a record which
  the same transaction added.
- **What is a position?** A whole number from 1 up, and a circuit has just one. The spec doesn't
  mention two-pole or tandem breakers, or a panel's size. So 3A is refused, and nothing keeps
  another circuit off the second position of a two-pole breaker.
- **How hard should an open session look for damage?** To be sure, it would have to read the whole
  log at every commit. Here it does that only for a short log, and otherwise when the file's size or
  times have changed. README.md says what that can miss.
- **Should an older `head` count as damage?** If one is put back without its log, the commits since
  then look like an unfinished one. They aren't shown, and the next commit destroys them. Even a
  session that acknowledged them carries on from the lower number, as it does after a whole backup
  is restored. That session could stop instead. For other commands to tell, the log would have to
  mark where each commit ends, which changes its format.
- **Must commits be served in order?** Here they aren't. On a slow disk, a script that commits
  without a pause can keep another command's commit waiting until it ends. Strict turns would have
  two busy scripts each load the whole store again at every commit.
- **May the user keep files in a store's folder?** Here, not one that's named like a log:
  `panels run data > data/log.2027` loses that output. A commit could spare the numbers that the
  store hasn't reached, but restoring a backup over a store would then leave its newer log behind.

## Rules that must always hold
1. No two panels have the same name, and no two circuits have the same position in one panel.
2. Every circuit's panel exists, and so does every outlet's circuit, even after a crash.
3. Deleting a record deletes everything beneath it, and nothing else.
4. Only how a transaction ends is judged, so I can swap two breakers, or enter an outlet first.
5. A refused transaction changes nothing, and tells me which records are at fault.
6. Once I'm told that a transaction is committed, it's there, whenever the program is killed. One
   that was interrupted is there whole or not at all.
7. Damaged files are reported, and never shown as a schedule or written over.
8. Two names that I enter, and that tidy to the same name, are never both in a store.
9. An id or a label that I type with no backslash, and no quote mark at its start, is saved exactly
   as typed or is refused.
10. Every store that an earlier version could open still opens, with the same records.

## Other rules
- Ids are compared exactly. A panel, a circuit and an outlet may all have the same id.
- An id or a panel's name can't be blank, and no word may have a control character in it.
- A `$` is an ordinary character, so a shell's `$'…'` is no quotation.
- A script's lines end with LF or CR LF. A CR within a line is an error, even in a comment.
- A transaction that's refused over an id names only the first such step.
- A `commit` with no steps is acknowledged, and takes a number like any other.
- A session that finds its log damaged stops, even though it still has the records in memory.
- Panels are printed in order of name, circuits of position, and outlets of id, compared as text.
- If one panel's name is another's id, `show` prints the one with that name.
- When `show` tidies its word, a tab or a line break there counts as a space.
- A commit removes any file in the store that's named `log.N` and isn't the log in use.
