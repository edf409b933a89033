# Reviews

## 2027-01-06, of commit cb85385

### Bugs, worst first
**1. If a store's path comes to mean another store during a commit, that store can be destroyed.**
Here a link to the current job is pointed at the next job while a script is still running:

```sh
panels init a; panels init b; ln -s a current; ln -s b next
{ echo 'add panel q Q'; for i in $(seq 40); do printf 'rename panel q Q\ncommit\n'; done; } |
  panels run b
for i in $(seq 3000); do printf "add panel p$i P$i\ncommit\n"; done > busy
panels run current busy > out & sleep 0.1; mv -T next current; wait
panels check b; ls b
```

- The right answer: the session may finish in `a`, carry on in `b` or stop with an error. But `b`
  has to open with its 40 acknowledged commits, as SPEC.md and rule 6 in NOTES.md say.
- What it did: in 12 of 20 runs, `b`'s only log was deleted, and nothing but `head` was left.
  `check` said `the store is damaged`, usually with `log.1 is missing`. All of `b`'s records were gone.
- No link is needed. With a backup put in the store's place by two renames in quick succession, the
  backup became unreadable (`log.0 is cut short`) in 1 of 40 runs. With two `mv` commands, which
  leave a longer gap, it came to no harm in 40 runs.

**2. Minor: two Turkish names that differ only in case are both accepted.** The script is
`add panel x Işık`, `add panel y IŞIK`, `commit`.

- The right answer: a refusal. README.md says that names are the same if they differ only in case,
  and neither of its two limits covers this. The owner may prefer to make it a third limit.
- What it did: it committed both panels.

### Known gaps that could hurt, for the owner to decide
README.md or NOTES.md names each of these, and I saw each happen.
- A label can be cut short with no warning. `label circuit c Bedroom #2` saves `Bedroom`, and
  `add outlet o c #3` saves no label. The ticket asks for that, but rule 9 reads otherwise.
- An unclosed quotation can swallow a note. `add outlet o c 'Lamp # Bob's` saves `Lamp # Bobs`.
- I changed a byte in a log of over 64 KB during a session's write. The session acknowledged that
  commit and the next, and exited with 0. The store then couldn't be opened.
- With an older `head` put back alone, `check` says `ok`, and the next commit replaces the later ones.
- A session carries on from whichever head it finds, even another store's. I typed `delete circuit c`
  into a session on `a`, pointed its link at `b`, and typed `commit`. It deleted `b`'s circuit `c`.
- A commit deleted my own file `log.2026` from the store's folder, with no warning.

### Tried, with no bug found
- 4,000 random transactions with poles, halves, sizes, deletes, notes and both line endings. Every
  refusal's lines and every schedule's rows matched a model that I wrote separately.
- Notes beside quote marks, backslashes and odd spaces, a byte-order mark, names in other alphabets,
  malformed positions and sizes, and the largest position.
- 40 rounds of killing three sessions that were adding and deleting panels in one store.
- The head and the log cut at every length, a linked folder, a copy by hard links, a store inside a
  store, output that's full or closed, and piping the program into itself. A head or a log that's a
  symbolic link out of the folder is refused.
- A store written by the version before poles, which opened and took poles and a size.
- Half a million circuits in a panel, outlets on a circuit, or circuits in one clash, and 2,000
  panels of 999 spaces. No command took over 4 s.

### What's called proved
In a scratch copy, `stet prove` passed with three slips at once: a clash's line left out one of its
circuits, a schedule left out the circuit in space 37, and the word `Lamp` was read as `Fan`. I didn't
run the tests on them. The claims about files go by path, so they also allow bug 1.

## 2027-01-06, a second review, of commit 71a0dda
The code hasn't changed since the review above, so its two bugs are still open. I looked elsewhere.

### Bugs, worst first
**3. If a script is saved over while it runs, text that was never in it can be committed, with no
warning.** Here a typo is mended in a comment, which the run has already passed:

```sh
panels init s
{ echo '# Check all the oulets'; echo 'add panel p P'; echo 'add circuit c p 1'
  for i in $(seq 1000 2999); do printf "add outlet o$i c Refrigerator\ncommit\n"; done; } > job
sed s/oulets/outlets/ job > mended; : > out
panels run s job >> out & until grep -q 150 out; do :; done; cat mended > job
wait $!; echo "exit $?"; panels show s | grep -v 'Refrigerator$'
```

- The right answer: 2,000 outlets labelled `Refrigerator`, since both versions have the same steps,
  or else an error before anything wrong is committed. Rule 9 in NOTES.md says that an id or a
  label is saved exactly as typed or is refused.
- What it did: in 10 of 10 runs it exited with 0, and outlet `o1523` was labelled `Refrigeraator`.
- With 35 other lengths of comment, one added character left a wrong record and exit code 0 in 8
  runs, such as the id `o11222` for `o1122`. In 20 more, the run stopped at a line that was right.
- When I deleted a transaction that had already run, a later one was skipped. The other 2,999 were
  acknowledged, and only then did it exit with 2 and say `"job": it's busy`.
- It takes a script of over 4 KB that's written in place, as some editors do. `mv mended job` did no
  harm. A shell has the same weakness, so the owner may prefer to make it a stated limit.

**4. Imports that take seconds one after another take minutes side by side.**

```sh
for w in a b c d; do for p in $(seq 1000); do
  echo "add panel $w$p $w$p"
  for c in {1..40}; do
    echo "add circuit $w$p.$c $w$p $c Lights"
    for o in 1 2 3 4; do echo "add outlet $w$p.$c.$o $w$p.$c Socket"; done
  done
  echo commit
done > $w.txt; done
panels init one; time for w in a b c d; do panels run one $w.txt > /dev/null; done
panels init all; time { for w in a b c d; do panels run all $w.txt > $w.out & done; wait; }
```

- The right answer: about the same time either way, since the work is the same. README.md says that
  several commands can use a store at once, and gives figures for a larger store than this one.
- What it did: 9 s one after another, and 276 s side by side. The records were right. With 250
  panels in each script it was 1.5 s and 21 s, and with two scripts of 1,000 it was 3 s and 35 to 47 s.
- README.md does say that the store is read again after another command's commit. But a reader
  wouldn't expect 30 times the wait, and it grows with the square of the imports' size.

### More known gaps that could hurt, for the owner to decide
README.md or NOTES.md gives the rule behind each of these, and I saw each happen.
- `move outlet o c`, `delete circuit c`, `add circuit c p 3` commits, and the saved outlet `o` is
  gone with no warning. Rule 4 reads as if the order wouldn't matter.
- `label circuit a Bath\Hall` saves `BathHall`, with no warning.
- Ids aren't tidied. So `a`, `"a "` and `a` with U+200B after it are three circuits that print alike.
  U+200B alone is accepted as an id, and prints as blank.
- A busy script that's suspended, as by Ctrl-Z, held up another command's commit in 5 of 5 tries,
  until I gave up after 8 s. `check` still answered.

### Tried, with no bug found
- 4,776 runs with an I/O error, a full disk or a kill injected at each file system call in turn: in
  a first commit, an append, a rewrite, a torn log, a copy by hard links and a restored backup. Each
  store matched what was acknowledged and the exit code, and took another commit. The only panics
  were at start-up, on an error that the call couldn't really give. Also a limit on file size.
- 90,000 runs of `show` beside two sessions that kept rewriting the log. None failed or showed half
  of a transaction, and no commit number was given twice.
- 854 heads and logs with a flipped bit, or of all zeros or all ones. All were reported and left alone.
- Every Unicode character in a label, and 57,000 names against Python's case folding and accents.
- 125 random stores from five earlier versions, before and after an append and a rewrite.
- About 40 odd paths for a store, and panels with names such as `--help`. Scripts from a terminal,
  a named pipe, a non-blocking pipe and a file that was partly read.
- A session of 60,000 commits, whose memory and open files didn't grow.

As the issue asked, I didn't check README.md's proved section again.
