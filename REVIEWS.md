# Reviews

## 2027-01-07, of 7bc6e3a

### Bug: a save can destroy a file with no warning ever on the screen
Input: put hand-made subtitles in `s.srt`, and run `tmp/main examples/harbor.csv list.csv --srt s.srt`.
Have two `w` reach the program together, as `tmux send-keys ww` does. Ordinary typing does it too,
while the program is busy: on ten hours of the harbor example, `r`, `w` and `w`, typed 80 ms apart,
did it three times out of three.

Right answer: `s.srt` is left alone, and the warning is on the screen. NOTES.md's rule 7 lets a save
destroy a file only if "I've just been warned about that file and saved again", and README.md says
that a save warns before it destroys anything.

What it did: it replaced `s.srt`, and showed only "Saved 13 cards." No warning is anywhere in what it
sent to the terminal, so she never learns of the loss. A list that a colleague has changed during
the session goes the same way. With `qww` it overwrites either file and exits.

### For the owner to decide
- **A label can make regrouping pass the width,** which is NOTES.md's open question. It happens at
  the default width too: `Dr. Anne-Marie Okafor: Extraordinarily` is 38 columns. It's flagged.
- **A set out can take a card away before its words are spoken, with no flag.** With six words, one
  a second from 1 s, `<` moved the out to 3.12 s, before the last three start. The screen said
  "0 flagged". No rule forbids it.
- **A file of over 16 MB in the subtitles' place** that changed after the warning, but kept its size
  and time, was overwritten with no new warning. README.md names this gap.
- **Undo's history has no limit.** On ten hours of speech, 2,000 nudges took the program to 730 MB.

These limits were seen as README.md gives them, and the owner has already accepted them: cards come
late with no flag at `--fps 1`, `<unk>` goes into the subtitles as it is, a sentence that ends on
"U.S." is misjudged, and Chinese words are joined with spaces.

### What else was tried, with no fault found
All of it was in the built program, on a terminal.
- 400 random transcripts with cuts, ties and overlapping words, at nine rates, with and without
  `--names`, and up to nearly 100 hours in. After each of 25 random edits, a separate checker read
  the saved files for the words, overlaps, locked cards, set times' limits, labels and dashes, the
  subtitles' times, and regrouping's and balancing's rules. Each list was then reopened both ways.
- Odd text: Unicode spaces, words of no width, emoji, quotes, commas, `-->`, byte order marks, odd
  speakers' names and malformed cuts. Options in any order, and at their extremes.
- Files: symbolic, dangling and hard links, swapped arguments, an open descriptor, a list cut short
  at each of its last 40 bytes, a transcript changed while in use, and reopening without the cuts.
- Four signals with unsaved edits, screens of two to six rows, and undoing and redoing six edits.
- Size: 100 hours open in 3.5 s. Words that all have one time, and 1,600 speakers, take under 1 s.
