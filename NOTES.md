# Notes

## Open questions
- **What if someone else changes the very lines that a provisional edit touched?** The spec asks both
  that an utterance is undone whole and that nobody's changes are rolled over, and here only one can
  hold. Their change wins: that file stays as they left it, the utterance's other files are undone,
  the text from before the utterance is put aside, and she is told where it is.

## Rules that must always hold
1. My files end exactly as if only my final transcripts had been heard.
2. An utterance is kept in all of its files or in none, even if the power fails.
3. Once I'm told that an utterance was kept, no crash takes it back.
4. Undoing a guess never destroys what someone else wrote.
5. A revised guess undoes only the commands that changed.
6. A command changes only the lines that it names, and nothing that I say reaches outside my folder.
