# Reviews

## 2027-01-08, at 7eb065a
All of this was seen in the built program. In a file such as `12345`, each character is one line.

### Bugs, worst first
**1. A file that's renamed during a guess can be edited twice, and the utterance is kept.** The only
file is src/app/dates.py, which holds `12345`.

    partial open dates dot py then delete line 2
        (someone runs: mv src/app/dates.py dates.py)
    final open dates dot py then delete line 2

- Right: `refused: someone else changed the same part of src/app/dates.py`, with dates.py left as
  `1345`. That's what happens if it's moved to src/dates.py. NOTES.md says that no name which matches a
  renamed file finds another in that utterance, and README.md said that the file isn't found again.
- Seen: a `conflict:` line about the old path, `did delete line 2 of dates.py` and `kept utterance 1`.
  The file is `145`, so it has lost line 3, which she never named. The rescued copy still has it.

The same happens in these three cases:
- `mv README.md readme.md`, during `open readme dot md then delete line 2`.
- src/dates.py is moved to lib/dates.py, and a symbolic link to it is left at the old path.
- src/dates.py is moved to Dates.py, and a new src/dates.py is written.

**2. Recovery writes damaged records into her file, and reports a clean undo.** This takes damage
inside .dictate, which I made by hand. No kill caused any. File a has the lines alpha, bravo, charlie
and delta. Send `partial open a then delete line 1`, wait for the reply, and `kill -9` the program. Then
do one of these, and start it again.

| Damage | File a afterward |
|-|-|
| .dictate/slots/0 is cut to 0 bytes | empty |
| .dictate/slots/0 is cut to 12 bytes | alpha, bravo |
| The second `charlie` in .dictate/journal becomes `chXrlie` | alpha, bravo, chXrlie, delta |

- Right: the four lines, or else an error or a conflict that leaves the file alone. No command named
  charlie or delta, and both were whole in the file. NOTES.md says "A damaged journal stops the program".
- Seen: just the usual recap, with `unfinished and undone: "open a then delete line 1"`. There's no
  `merged:` or `conflict:` line, and no copy, so the lost text is gone for good. I also flipped one bit
  in each of that journal's 229 bytes in turn, and 26 of those gave a wrong file, exit code 0 and no
  warning.

### For the owner to decide
README.md or NOTES.md names these gaps. I tried each, and each could hurt. File a is `12345`.
- **Should a final delete another line than the guess showed?** After the guess `delete line 4`, they
  add a line at the top and save `T1235`. The same words as a final leave `T1245`: 4 is back and 3 is
  gone. There's a `merged:` line, but no `undid` or `did`.
- **Should a merged copy be replaced while it's the only one of their line?** An undo takes their `}`
  for the guess's. They save again in that utterance, and the `}` is then in neither file nor copy.
- **Are eight earlier guesses enough?** Each dictated word makes one. An editor loaded a misheard
  `delete line 2`, and saved it eleven words later. The final was kept with no warning: line 2 stayed
  deleted, and its `delete line 5` took line 6. Saving a guess just after `cancel` is silent too.
- **Should a name find another file while an editor replaces its own?** With dates.py and
  test/dates.py, I removed dates.py for 50 ms after `partial open dates dot py`. The final deleted a
  line of test/dates.py. The ticket says that a name that worked before still means the same file.
- **Should a scratch work in a file that was wholly rewritten?** The step inserted `return None`. They
  replaced the file with other code that ends in that line, and the scratch removed theirs, with a
  merged copy.
- **Should `undid` be printed for a save that stays whole?** The guess put `import os , re` at the top,
  and a tool split it into two lines further down. `cancel` said `undid insert …`, and both stayed.
- **Should one busy file hold up the undo of all?** With b held open for appending, `cancel` exited with
  1 after 5 s, and left the guess in a too, until the next run.
- **Is the rescued copy enough for half a move?** I set up a crash between its two swaps, and changed the
  old place. Recovery reported a conflict, and the line was in neither file.
- **Should the records be outside the folder?** If .dictate is removed during a guess and a kill comes
  next, the guess stays, and the recap is just `last kept: nothing`. If only the journal is removed,
  that's still so after another partial that changes nothing.

Neither page names these:
- If FOLDER is renamed during a run and a copy takes its place, later utterances are kept in the renamed
  one, and nothing says so.
- A file is read whole before it's refused as not text. One partial that named a 3 GB file took 5 s and
  3 GB of memory.

### What else I tried, with no bug found
- About 12,000 random sessions of guesses, moves, scratches, redos, kills and other people's saves, with
  equal lines, mixed endings and byte-order marks. None panicked. Those with no other writer matched a
  run of just the finals, and those with distinct lines and no deletes lost no line.
- 1,500 kills at random moments of scratches and moves between two files, 8,000 appends by another
  process during guesses, and the three signals.
- 600 saves with hundreds of changed lines, in a long source file. One, with large blocks moved, was a
  conflict, and the rest were undone exactly. A save that shuffled a million lines took 11 s.
- Paths that aren't UTF-8, have a newline or are 4,000 bytes long. Names of links, pipes and folders,
  odd line numbers, a default ACL, one project inside another, and piping the program into itself.

I ran as root, so I didn't try unreadable folders or a colleague's files. Nor did I try power cuts.
