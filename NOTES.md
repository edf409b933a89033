# Notes

## Open questions about the spec
- **How does one record refer to another?** Names and positions can change, and an outlet can be
  entered before its circuit exists, so each record has an id that the user chooses. Names,
  positions and references are judged at commit. An id isn't: adding one that's in use, or changing
  or deleting one that isn't, refuses the transaction whatever its later steps do.
- **When are two panel names the same?** Here, when they differ only in case, in spaces at either
  end, or in how an accent was typed. "Garage" and "garage" clash.
- **When does a delete take what's beneath it?** At that step, and not at commit. Move a circuit
  out of a panel before you delete the panel. Adding the panel again doesn't bring anything back.
- **What is a position?** A whole number from 1 up, and a circuit has just one. The spec doesn't
  mention two-pole or tandem breakers, or a panel's size.
- **How hard should an open session look for damage?** To be sure, it would have to read the whole
  log at every commit. Here it does that only for a short log, and otherwise when the file's size or
  times have changed. README.md says what that can miss.

## Rules that must always hold
1. No two panels have the same name, and no two circuits have the same position in one panel.
2. Every circuit's panel exists, and so does every outlet's circuit, even after a crash.
3. Deleting a record deletes everything beneath it, and nothing else.
4. Only how a transaction ends is judged, so I can swap two breakers, or enter an outlet first.
5. A refused transaction changes nothing, and tells me which records are at fault.
6. Once I'm told that a transaction is committed, it's there, whenever the program is killed. One
   that was interrupted is there whole or not at all.
7. Damaged files are reported, and never shown as a schedule or written over.

## Other rules
- Ids are compared exactly. A panel, a circuit and an outlet may all have the same id.
- An id or a panel's name can't be blank, and no word may have a control character in it.
- A script's lines end with LF or CR LF. A CR in the middle of a line is an error, even in a comment.
- A transaction that's refused over an id names only the first such step.
- A `commit` with no steps is acknowledged, and takes a number like any other.
- A session that finds its log damaged stops, even though it still has the records in memory.
- Panels are printed in order of name, circuits of position, and outlets of id, compared as text.
- If one panel's name is another's id, `show` prints the one with that name.
- A commit removes any file in the store that's named `log.N` and isn't the log in use.
