# Reviews

## 2027-01-07, of 7bc6e3a

### Bug: a save can destroy a file with no warning ever on the screen
Input: put hand-made subtitles in `s.srt`, and run `tmp/main examples/harbor.csv list.csv --srt s.srt`.
Have two `w` reach the program together, as `tmux send-keys ww` does. Ordinary typing does it too,
while the program is busy: on ten hours of the harbor example, `r`, `w` and `w`, typed 80 ms apart,
did it three times out of three.

Right answer: `s.srt` is left alone, and the warning is on the screen. NOTES.md's rule 7 lets a save
destroy a file only if "I've just been warned about that file and saved again", and README.md says
that a save warns before it destroys anything.

What it did: it replaced `s.srt`, and showed only "Saved 13 cards." No warning is anywhere in what it
sent to the terminal, so she never learns of the loss. A list that a colleague has changed during
the session goes the same way. With `qww` it overwrites either file and exits.

### For the owner to decide
- **A label can make regrouping pass the width,** which is NOTES.md's open question. It happens at
  the default width too: `Dr. Anne-Marie Okafor: Extraordinarily` is 38 columns. It's flagged.
- **A set out can take a card away before its words are spoken, with no flag.** With six words, one
  a second from 1 s, `<` moved the out to 3.12 s, before the last three start. The screen said
  "0 flagged". No rule forbids it.
- **A file of over 16 MB in the subtitles' place** that changed after the warning, but kept its size
  and time, was overwritten with no new warning. README.md names this gap.
- **Undo's history has no limit.** On ten hours of speech, 2,000 nudges took the program to 730 MB.

These limits were seen as README.md gives them, and the owner has already accepted them: cards come
late with no flag at `--fps 1`, `<unk>` goes into the subtitles as it is, a sentence that ends on
"U.S." is misjudged, and Chinese words are joined with spaces.

### What else was tried, with no fault found
All of it was in the built program, on a terminal.
- 400 random transcripts with cuts, ties and overlapping words, at nine rates, with and without
  `--names`, and up to nearly 100 hours in. After each of 25 random edits, a separate checker read
  the saved files for the words, overlaps, locked cards, set times' limits, labels and dashes, the
  subtitles' times, and regrouping's and balancing's rules. Each list was then reopened both ways.
- Odd text: Unicode spaces, words of no width, emoji, quotes, commas, `-->`, byte order marks, odd
  speakers' names and malformed cuts. Options in any order, and at their extremes.
- Files: symbolic, dangling and hard links, swapped arguments, an open descriptor, a list cut short
  at each of its last 40 bytes, a transcript changed while in use, and reopening without the cuts.
- Four signals with unsaved edits, screens of two to six rows, and undoing and redoing six edits.
- Size: 100 hours open in 3.5 s. Words that all have one time, and 1,600 speakers, take under 1 s.

## 2027-01-07, a second review, of 52bf526
The code is as it was at the first review, so that one's bug is still open.

### Bug: unsaved edits are lost if the session is cut off while it's busy or can't draw
Input: repeat the harbor example every 43 s for ten hours, and run `tmp/main long.csv list.csv`.
Press `l` and PgDn, hold `r` for 3 s (30 presses a second), and close the terminal a second later.
That lost the lock three times out of three. These lose it too:
- SIGTERM in place of closing the terminal, just after 40 presses of `r` have arrived together.
- A single `b` in place of the held key, at `--fps 1000`, on ten hours of the speech and cuts that
  test/long_film.py makes. Three times out of three.
- The plain harbor example, on a terminal that has stopped taking output. Press `l`, stop the output
  with `tcflow(TCOOFF)`, and send SIGTERM. Three times out of three. SIGTERM and SIGHUP each did it
  too when the terminal just wasn't read until it was full, as with a frozen window.

Right answer: the lock is in `list.csv`, or else in `rescued-list-1.csv`. NOTES.md says, "After a
signal or a lost terminal, unsaved edits are saved", and neither it nor README.md makes an exception.

What it did: it ended by the signal about 5 s later, or 10 to 12 s on the stalled terminal, and wrote
neither file. So every edit since the last save is gone, and not only the keys that were waiting.
After SIGTERM on a working terminal it printed "stopped: the grace period after a signal ran out",
which doesn't mention the edits.

It takes over 5 s of waiting work, or a stalled terminal, so it's rare. Nothing was lost when `r` was
held for 1 s, or `b` or `>` for 10 s, on ten hours, or `r` for 4 s on two hours.

### For the owner to decide
- **Balancing can take a card away before its last word starts, with no flag.** Ann's "Did you find
  it?" runs from 1 s, with "it?" from 2.76 to 3.00. Bob's "Yes." is at 3.00, and a locked card at
  3.56. `b` moved Ann's out from 2.92 to 2.60 s, and the screen said "0 flagged". It's like the first
  review's set out, but here the program picks the time, perhaps far off the screen.
- **Alt with a letter acts as that letter.** Alt-b balances the whole passage, and some Mac terminals
  send just that for Option-Left. `u` takes it back.

### What else was tried, with no fault found
All of it was in the built program, on a terminal.
- 1,500 lists with random hand edits: cells blanked or changed, columns added, dropped, swapped or
  doubled, short and empty rows, and other quoting and line ends. 945 were refused with a reason,
  494 of them for line ends of a lone CR. The rest warned just when a save would lose a filled cell.
- 2,400 random edits, undos and redos, with both saved files compared with a model after each. That
  includes going on after a redo, which README.md says has no test.
- Two signals in a row, a signal as the terminal closes, and a closed terminal with SIGHUP ignored.
  Ctrl-Z, and then `fg`, `kill`, leaving the shell or closing the window. Each kept the edits.
- Two real sessions saving at once, 30 times. Just one was warned each time.
- Reopening after a word was corrected, a speaker renamed, a word added or every time shifted.
- Inputs from pipes, `-` as a name, names that are long, not UTF-8 or have `*` or `[`, a full device
  for the subtitles, and a private list, which stays private.
- A bracketed paste, function keys, a resize during a warning, and warnings on small screens.
