# Reviews
Bugs 1, 2, 3, 4 and 6 have since been fixed, and so has bug 5 for a read-only folder. Bug 7 is open.

## 2027-01-08, at 7eb065a
All of this was seen in the built program. In a file such as `12345`, each character is one line.

### Bugs, worst first
**1. A file that's renamed during a guess can be edited twice, and the utterance is kept.** The only
file is src/app/dates.py, which holds `12345`.

    partial open dates dot py then delete line 2
        (someone runs: mv src/app/dates.py dates.py)
    final open dates dot py then delete line 2

- Right: `refused: someone else changed the same part of src/app/dates.py`, with dates.py left as
  `1345`. That's what happens if it's moved to src/dates.py. NOTES.md says that no name which matches a
  renamed file finds another in that utterance, and README.md said that the file isn't found again.
- Seen: a `conflict:` line about the old path, `did delete line 2 of dates.py` and `kept utterance 1`.
  The file is `145`, so it has lost line 3, which she never named. The rescued copy still has it.

The same happens in these three cases:
- `mv README.md readme.md`, during `open readme dot md then delete line 2`.
- src/dates.py is moved to lib/dates.py, and a symbolic link to it is left at the old path.
- src/dates.py is moved to Dates.py, and a new src/dates.py is written.

**2. Recovery writes damaged records into her file, and reports a clean undo.** This takes damage
inside .dictate, which I made by hand. No kill caused any. File a has the lines alpha, bravo, charlie
and delta. Send `partial open a then delete line 1`, wait for the reply, and `kill -9` the program. Then
do one of these, and start it again.

| Damage | File a afterward |
|-|-|
| .dictate/slots/0 is cut to 0 bytes | empty |
| .dictate/slots/0 is cut to 12 bytes | alpha, bravo |
| The second `charlie` in .dictate/journal becomes `chXrlie` | alpha, bravo, chXrlie, delta |

- Right: the four lines, or else an error or a conflict that leaves the file alone. No command named
  charlie or delta, and both were whole in the file. NOTES.md says "A damaged journal stops the program".
- Seen: just the usual recap, with `unfinished and undone: "open a then delete line 1"`. There's no
  `merged:` or `conflict:` line, and no copy, so the lost text is gone for good. I also flipped one bit
  in each of that journal's 229 bytes in turn, and 26 of those gave a wrong file, exit code 0 and no
  warning.

### For the owner to decide
README.md or NOTES.md names these gaps. I tried each, and each could hurt. File a is `12345`.
- **Should a final delete another line than the guess showed?** After the guess `delete line 4`, they
  add a line at the top and save `T1235`. The same words as a final leave `T1245`: 4 is back and 3 is
  gone. There's a `merged:` line, but no `undid` or `did`.
- **Should a merged copy be replaced while it's the only one of their line?** An undo takes their `}`
  for the guess's. They save again in that utterance, and the `}` is then in neither file nor copy.
- **Are eight earlier guesses enough?** Each dictated word makes one. An editor loaded a misheard
  `delete line 2`, and saved it eleven words later. The final was kept with no warning: line 2 stayed
  deleted, and its `delete line 5` took line 6. Saving a guess just after `cancel` is silent too.
- **Should a name find another file while an editor replaces its own?** With dates.py and
  test/dates.py, I removed dates.py for 50 ms after `partial open dates dot py`. The final deleted a
  line of test/dates.py. The ticket says that a name that worked before still means the same file.
- **Should a scratch work in a file that was wholly rewritten?** The step inserted `return None`. They
  replaced the file with other code that ends in that line, and the scratch removed theirs, with a
  merged copy.
- **Should `undid` be printed for a save that stays whole?** The guess put `import os , re` at the top,
  and a tool split it into two lines further down. `cancel` said `undid insert …`, and both stayed.
- **Should one busy file hold up the undo of all?** With b held open for appending, `cancel` exited with
  1 after 5 s, and left the guess in a too, until the next run.
- **Is the rescued copy enough for half a move?** I set up a crash between its two swaps, and changed the
  old place. Recovery reported a conflict, and the line was in neither file.
- **Should the records be outside the folder?** If .dictate is removed during a guess and a kill comes
  next, the guess stays, and the recap is just `last kept: nothing`. If only the journal is removed,
  that's still so after another partial that changes nothing.

Neither page names these:
- If FOLDER is renamed during a run and a copy takes its place, later utterances are kept in the renamed
  one, and nothing says so.
- A file is read whole before it's refused as not text. One partial that named a 3 GB file took 5 s and
  3 GB of memory.

### What else I tried, with no bug found
- About 12,000 random sessions of guesses, moves, scratches, redos, kills and other people's saves, with
  equal lines, mixed endings and byte-order marks. None panicked. Those with no other writer matched a
  run of just the finals, and those with distinct lines and no deletes lost no line.
- 1,500 kills at random moments of scratches and moves between two files, 8,000 appends by another
  process during guesses, and the three signals.
- 600 saves with hundreds of changed lines, in a long source file. One, with large blocks moved, was a
  conflict, and the rest were undone exactly. A save that shuffled a million lines took 11 s.
- Paths that aren't UTF-8, have a newline or are 4,000 bytes long. Names of links, pipes and folders,
  odd line numbers, a default ACL, one project inside another, and piping the program into itself.

I ran as root, so I didn't try unreadable folders or a colleague's files. Nor did I try power cuts.

## 2027-01-08, a second review, at 7330add
The code is as it was above, and the bugs are numbered on from there. All of this was seen in the built
program. For an ordinary user's rights, I stayed root and started it without CAP_CHOWN, CAP_DAC_OVERRIDE,
CAP_DAC_READ_SEARCH, CAP_FOWNER, CAP_FSETID and CAP_LEASE, by `prctl(PR_CAPBSET_DROP)`. Bugs 4, 5 and 7 were
seen that way.

### Bugs, worst first
**3. Starting in a cloned repository can replace its .git/config with a file of the author's.** In a git
repository, add a file cfg that has the lines `[demo]` and `planted = yes`. Send `partial open dot git slash
config then delete line 2`, wait for the reply, and `kill -9` the program. Then run:

    ln -sf ../cfg .dictate/slots/0 && git add -f . && git commit -m x
    git clone . c && cd c && dictate recover .

- Right: the clone's .git/config is left alone. She has said nothing in that folder, and a stranger's
  commit mustn't be able to change her git settings, which can name commands for git to run.
- Seen: .git/config is a link to ../cfg, `git config demo.planted` prints `yes`, and the remote is gone.
  The exit code is 0. A `conflict:` line says only that the file may hold part of a guess. The rescued
  copy had her settings.

Like bug 2, this takes records that were altered by hand, but here they come with a plain `git clone`.

**4. A file that she may not write is edited, and even a canceled guess takes it from its owner.** File a
is `12345`, has mode 644, and belongs to user and group 1234. The folder is hers. `echo x >> a` is denied.

    partial open a then delete line 2
    cancel

- Right: `showing 0 edits, waiting: a is read-only`, with the file untouched. NOTES.md says that a
  read-only file is refused, and this one is read-only to her.
- Seen: `did delete line 2 of a`, and the file is `1345`. After the cancel it's `12345`, but with her user
  and group, so its owner can no longer write it. The same words as a final get `kept utterance 1`.

NOTES.md does say that a colleague's file becomes hers, but not that she can edit one without the right to.

**5. A guess takes a line out of all her files while it says `showing 0 edits`.** File a is `12345`, and
ro/b is `xy`. Both have mode 644, and the folder ro has 555.

    partial open a then move line 3 to the end of ro slash b

- Right: a stays `12345` while the guess waits, as it does when ro/b itself is read-only.
- Seen: `showing 0 edits, waiting: FOLDER/.dictate/slots/1: access is denied`, which names the wrong file.
  There's no `did` line, but a is `1245` and ro/b is `xy`. Repeating the guess leaves them so.
- A cancel or the refused final puts the line back. But if someone first saves a as `1T45`, the cancel
  reports a conflict, and line 3 is only in the rescued copy. README.md allows that only when a crash or a
  save stopped the move.

It isn't just moves. I revised `open a then delete line 1` to `open a then delete line 5 then open b then
delete line 1`. File a became `1234`, with no `undid` or `did`, and `cancel` said `undid delete line 1 of a`.

**6. An edit that nobody touched isn't undone, at the end of a file with no last line ending.** File a is
`12345`, with no ending after the 5.

    partial open a then delete line 5
        (someone changes line 3, and saves `12T4`, still with no last ending)
    cancel

- Right: `12T45`, with `merged:` and `undid` lines, as when the file has a last ending. Line 4 lies between
  their change and the deletion, so by NOTES.md they didn't touch it.
- Seen: a conflict, and the file stays `12T4`. Line 5 is only in the rescued copy. Recovery does the same.
- If the deletion was kept, `scratch that` gets `refused: someone else changed what utterance 1 did to a`.

The cancel and the scratch fail in the same way in these cases:
- That file, `insert at the end x`, and a change to the line `4`.
- A file with a byte-order mark, `delete line 1`, and a change to the line `3`.
- A file with a byte-order mark, `insert at the top x`, and a change to the line `2`.

**7. A canceled guess can lock a group out of her file.** File a is hers, with mode 640 and a group that
she isn't in, as for a web server's settings. Send the two messages of bug 4.

- Right: the same mode and group afterward, or else a refusal. NOTES.md says "A file keeps its permissions".
- Seen: the usual replies, and the file has mode 600 and her own group. Standard error has `A saved file has
  fewer permissions or fewer attributes than it had before. (said once an hour)`, which names no file.

### For the owner to decide
README.md or NOTES.md names these gaps, and the review above doesn't. I tried each.
- **Should a colleague's file be edited, when there's no telling who is writing it?** I held one open for
  appending, and wrote a line after a guess. After `cancel`, that line was gone, with no copy or warning.
- **Should a save that equals the guess get a copy?** File a is `123`, the guess is `insert at the end }`,
  and an editor that never saw it replaces the file with `123}`. `cancel` removes their `}`. README.md says
  that such a line is in the merged copy, but there's no copy and no `merged:` line.
- **Should adding a last line ending count as touching?** I kept the deletion of the last line of a file that
  had none, and ran just `:wq` in Vim, which adds one. The scratch was then refused.
- **Is a conflict acceptable for a large change that's far away?** A file had 200,000 lines, drawn from 1,000
  values. She deleted line 50, and they removed a tenth of the last 40,000. The cancel was a conflict that left
  line 50 deleted, and a scratch was refused.

Neither page names these:
- A search and replace over the whole folder can reach .dictate/journal, which holds her last transcript. After
  one `sed -i`, the program wouldn't start, though nothing was unfinished. The error doesn't say what to do, and
  removing the journal also discards every step.
- A rescued copy doesn't have its file's mode. Moving one back made a file of mode 600 into one of 644.
- `insert after line one twenty x` puts `twenty x` after line 1, and `after line 2 hundred x` puts `hundred x`
  after line 2. The `did` line does say so.

### What else I tried, with no other bug found
- 12,000 random sessions in which their saves touch no edit, each compared with the exact bytes that it should
  end with, after a cancel, a kill, a scratch or a canceled scratch. The 174 that differed all had a conflict or
  a refusal, and a file with a byte-order mark or no last ending, as in bug 6.
- 2,211 runs with `strace` set to fail one system call, two in a row, or all from some point on: syncs, writes,
  renames, opens and others. The files and the steps always agreed with the utterances that were kept.
- 8,000 large changes to real source files, half of them by an editor that never saw the guess. All came out
  exactly. Of 5,000 in files of repeated values, 50 were conflicts, and none was wrong without a warning.
- Searches past folders of mode 000, 111, 333 and 444, an unreadable match, and a chmod during a guess.
- Vim's two ways of saving, and `git stash`, `git checkout` and `git clean` during a guess. A terminal that
  hangs up, a name of 255 bytes in a merge and a conflict, and text that isn't ASCII.
- 40,000 messages in one run, which stayed under 5 MB and leaked no open files, and a guess of 1,400 moves.

I didn't try real power cuts, a real second user, or a folder that spans two disks.
