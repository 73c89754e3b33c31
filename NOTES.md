# Notes

## Rules that must always hold
The known exceptions are the limits in README.md, and the edits that a conflict leaves, since rule 3
outranks rules 1 and 2.
1. My files end exactly as if only my final transcripts had been heard.
2. An utterance is kept in all of its files or in none, even if the power fails. Once I'm told that it
   was kept, no crash takes it back.
3. No undo, scratch or redo destroys what someone else wrote, or changes their save until there's a
   durable copy of it.
4. A revised guess undoes only the commands that changed.
5. A command changes only the lines that it names, and nothing that I say reaches outside my folder.
6. An undo never takes a moved line from its new place and leaves it missing from its old one.
7. If nobody else has changed them, a scratch gives a step's files exactly their earlier bytes, and a
   redo exactly their later ones.
8. After any crash, what can be scratched or redone agrees with my files: no step is reversed twice
   or skipped.
9. The search for a name never overrides an exact path, and never picks one of several files for me.
   A name that may lead to a renamed guess is refused for the rest of that utterance.
10. Records that came in a clone never change my files, and damaged ones never do so without a
    warning and a copy.
11. A file that I may not write is never changed, except to undo a guess from when I could. That undo
    goes ahead even if the file is a colleague's by then, which makes it mine.

## Other rules
These are the rules that neither SPEC.md nor README.md gives.

### Messages and commands
- A final transcript that's empty, or has nothing but `then`s, cancels.
- A last line of input with no line ending is ignored, since it may have been cut short.
- Keywords can be in any case. File names and text keep theirs, with one space between words.
- Both numbers in a move count lines as they are before it.
- `expected that` and `expected then` come before `scratch and redo must come before …`.
- An unchanged command that follows a revised one is worked out again in memory, since its numbers may
  now mean other lines. It isn't reported as undone, and never leaves the disk: a file goes straight to
  its new version, and isn't touched if that's the same.
- If two or more files give up moved lines at once, those lines are first put in both places, for a
  moment. That's the one case where a file doesn't go straight to its new version.

### Names
- The file that a kept utterance opened stays open, even across runs. It's never searched for, so if
  it's removed, no other file of that name takes its place.
- Each message looks its names up afresh. A match that appears between a guess and its final
  transcript counts, and the guess is undone.
- Only regular files match a short name, and the search follows no symbolic link. So a link to a file
  doesn't make that file's name unclear.
- If the disk fails to read a folder, a short name is refused with that error, since the folder may hold
  a second match. A full path still works.
- A name isn't searched for if its exact path leads through a symbolic link or a folder that can't be
  entered, since something may be there. It's refused for that reason.
- The folders that the search leaves out are skipped at any depth: .dictate in any case, and .git and
  node_modules only in lower case.
- If someone renames, removes or changes a file while a guess edits it, another file may hold that guess.
  So a name that matches the first but finds another gets the conflict's refusal in three cases:
  1. It meant the first, which has had a conflict.
  2. It isn't an exact path, and the first is missing after a conflict.
  3. The other is new to that name, has at least half of the guess's lines, and is more like the guess
     than the earlier text.

### Files
- Files are never created. One that has a zero byte, has another hard link or is reached through a
  symbolic link is refused. So is one on another disk than .dictate, or on a disk that can't swap two
  files in one step, such as NFS.
- A file is read-only if the system won't let me write it or its folder, or, even for root, if its
  mode lets nobody write it.
- A file keeps its line endings, byte-order mark and lack of a last line ending, and within README.md's
  limits its permissions. Each change, and each undo, gives it a new inode and a new modification time.
- A chmod or chown by someone else stays, whenever it comes. ACLs and extended attributes are copied
  as each version is written, so a change to those in the moment before its swap is lost.
- Unless the program runs as root, a colleague's file that I may write becomes mine once it's edited,
  and loses any set-ID bits.
- A moved line takes the ending of the file that it goes to. In a file with mixed endings it keeps its
  own, and a new line gets LF.
- While another program has a file open for writing, or keeps changing it, a guess waits 0.1 s and
  anything else 5 s. Then the guess is skipped, or the final transcript is refused.
- A file that the guess no longer edits isn't waited for, and removing it isn't a conflict.

### Other people's changes
- If someone changes a file during an utterance, its line numbers refer to the file with their change.
- An undo reverses the lines that the commands named, even if other lines look the same. A move counts
  as a deletion and an insertion.
- They touch an edit if they remove the file, change a provisional line, write between two, or change
  a line right beside a provisional deletion. So does adding or removing lines among equal ones, if
  that leaves it in doubt which are mine or where mine go back.
- A byte-order mark or a missing last ending makes no difference to that. If their save adds or removes
  one, that's a change to the first or last line. A file that comes to end in a blank line, in their
  save or once the guess is taken out of it, has a last ending from then on.
- Their save is read as the smallest change to the guess, or to the earlier text if it's more like that.
  One that's equally like both is a conflict, unless it makes no difference. Past 500 changed lines,
  the change that's found may not be the smallest. Nothing is scratched or redone in a save that's more
  like the text which that would bring back.
- The earlier guesses that a save is compared with are a file's last eight versions that had edits,
  including their own saves of those. If they have saved before, the earlier text counts both with and
  without those changes.
- A save is copied to .dictate/merged by the first message that finds it, even if the final transcript
  then keeps those edits. If a file has become a folder, or the reverse, the copies in the way go.
- A file that keeps moved lines because they can't go back also keeps any edit that adjoins them. Only
  then does it get a `conflict:` line and a rescued copy of its own.
- After a conflict, the rest of that utterance can't use the file, or one that kept moved lines. Each
  recap lists the copies in .dictate/rescued until I remove them.

### Scratch and redo
- A step's files are those whose bytes it changed. A final transcript is refused if there's no room
  for its step.
- If a step's record is removed, there's nothing to scratch or redo from there on. If it's damaged,
  the refusal says so. Neither is skipped, and other commands still work.
- A scratch or redo is refused if one of its files is busy, or had a conflict in this utterance. A file
  that has become a folder or a link counts as missing.
- A scratch or redo makes its merged copy only when it's about to be shown, so a final transcript that
  can't be followed makes none. A save from between two steps is copied when the earlier is scratched,
  unless a later save has been.
- One save gets one merged copy and one `merged:` line, however many steps are scratched around it. It
  gets another only if the scratch that made the copy wasn't kept, or the copy has been removed.
- If a conflict leaves lines that a guessed scratch or redo moved, it gets `conflict: did not undo
  scratch utterance 3` or `conflict: only half undid …`, as a move does. If it leaves only other edits
  of it, there's just the file's `conflict:` line.

### Runs and recovery
- Only one copy of the program can use a folder at a time. It holds an flock on that folder. A copy in
  a folder above or below counts as someone else.
- If an undo can't be done, as in a busy file or on a full disk, the program exits with 1, and the next
  run finishes it. One busy file holds up the undo of all.
- If .dictate is removed during a run, as by `git clean -x`, the next message makes it again, without
  its copies or its steps. Until then a crash would leave the guess in place. If a slot and its
  receipt are removed after a crash, and its file is changed too, that's a conflict.
- A save that a swap displaced just before a crash stays in the file, but gets a `conflict:` line and
  a rescued copy, since it may be damage.
- The recap quotes the last 100 bytes of a transcript. It mentions an unfinished utterance only if
  that had changed a file.
