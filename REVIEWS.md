# Reviews

## 2027-01-06, of commit cb85385

### Bugs, worst first
**1. If a store's path comes to mean another store during a commit, that store can be destroyed.**
Here a link to the current job is pointed at the next job while a script is still running:

```sh
panels init a; panels init b; ln -s a current; ln -s b next
{ echo 'add panel q Q'; for i in $(seq 40); do printf 'rename panel q Q\ncommit\n'; done; } |
  panels run b
for i in $(seq 3000); do printf "add panel p$i P$i\ncommit\n"; done > busy
panels run current busy > out & sleep 0.1; mv -T next current; wait
panels check b; ls b
```

- The right answer: the session may finish in `a`, carry on in `b` or stop with an error. But `b`
  has to open with its 40 acknowledged commits, as SPEC.md and rule 6 in NOTES.md say.
- What it did: in 12 of 20 runs, `b`'s only log was deleted, and nothing but `head` was left.
  `check` said `the store is damaged`, usually with `log.1 is missing`. All of `b`'s records were gone.
- No link is needed. With a backup put in the store's place by two renames in quick succession, the
  backup became unreadable (`log.0 is cut short`) in 1 of 40 runs. With two `mv` commands, which
  leave a longer gap, it came to no harm in 40 runs.

**2. Minor: two Turkish names that differ only in case are both accepted.** The script is
`add panel x Işık`, `add panel y IŞIK`, `commit`.

- The right answer: a refusal. README.md says that names are the same if they differ only in case,
  and neither of its two limits covers this. The owner may prefer to make it a third limit.
- What it did: it committed both panels.

### Known gaps that could hurt, for the owner to decide
README.md or NOTES.md names each of these, and I saw each happen.
- A label can be cut short with no warning. `label circuit c Bedroom #2` saves `Bedroom`, and
  `add outlet o c #3` saves no label. The ticket asks for that, but rule 9 reads otherwise.
- An unclosed quotation can swallow a note. `add outlet o c 'Lamp # Bob's` saves `Lamp # Bobs`.
- I changed a byte in a log of over 64 KB during a session's write. The session acknowledged that
  commit and the next, and exited with 0. The store then couldn't be opened.
- With an older `head` put back alone, `check` says `ok`, and the next commit replaces the later ones.
- A session carries on from whichever head it finds, even another store's. I typed `delete circuit c`
  into a session on `a`, pointed its link at `b`, and typed `commit`. It deleted `b`'s circuit `c`.
- A commit deleted my own file `log.2026` from the store's folder, with no warning.

### Tried, with no bug found
- 4,000 random transactions with poles, halves, sizes, deletes, notes and both line endings. Every
  refusal's lines and every schedule's rows matched a model that I wrote separately.
- Notes beside quote marks, backslashes and odd spaces, a byte-order mark, names in other alphabets,
  malformed positions and sizes, and the largest position.
- 40 rounds of killing three sessions that were adding and deleting panels in one store.
- The head and the log cut at every length, a linked folder, a copy by hard links, a store inside a
  store, output that's full or closed, and piping the program into itself. A head or a log that's a
  symbolic link out of the folder is refused.
- A store written by the version before poles, which opened and took poles and a size.
- Half a million circuits in a panel, outlets on a circuit, or circuits in one clash, and 2,000
  panels of 999 spaces. No command took over 4 s.

### What's called proved
In a scratch copy, `stet prove` passed with three slips at once: a clash's line left out one of its
circuits, a schedule left out the circuit in space 37, and the word `Lamp` was read as `Fan`. I didn't
run the tests on them. The claims about files go by path, so they also allow bug 1.
