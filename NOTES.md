# Notes

## Rules that always hold
1. Every word appears exactly once, in spoken order.
2. Cards never overlap in time, and each is up for at least a frame.
3. Every card comes and goes on a whole frame.
4. Regrouping never makes a card of over two lines, or a line too wide, counting labels in both,
   except for one bare word that's too wide by itself. It never puts two speakers on one line.
5. A card that I locked keeps its words, its lines and its times, whatever I do to the others.
6. What I saved is what I get back, and a save never damages my other files.
7. A save never destroys what I or anyone else put in a file, unless I've just had a second to
   see a warning about that file, and saved again.
8. When I reopen my own untouched files with the same inputs and options, saving takes one key.
9. A set time stays on its frame until I move it, clear it, regroup it or take its word off that end
   of the card. It comes back when I reopen the list.
10. Balancing never gives a card a new flag, or shortens one that stays short.
11. While no time is set, every card has its automatic times, and the list has no columns for set
    ones.
12. With `--names`, the subtitles name every change of speaker, however I edit the cards.
13. The same cards have the same times with `--names` as without it.
14. My finished edits outlast a signal or a lost terminal, even if the program is busy or the
    terminal isn't taking output.
15. A card that goes before its last word starts is always flagged, and balancing never makes
    another.

## Other rules
Input
- Times count from the start of the picture, are under 100 hours, and go to the nearest frame.
- Timecodes drop no frames. A drop-frame one, with a `;`, is refused.
- If the earliest cut is on a later frame than the last word's end, or at 01:00:00:00 or later, the
  opening screen says that the cuts may have the wrong start. They're used as they are.
- A transcript whose rows aren't in order of time is refused, naming the line. Words that start
  together keep the file's order.
- A word has no spaces or control characters. Words may overlap in time.
- Widths and reading speeds count terminal columns, with spaces, so a Chinese character is two.
- Words are joined with spaces, even Chinese or Japanese ones. A word such as `<unk>` goes into the
  subtitles as it is, with no flag.
- A list whose words differ from the transcript's is refused. To correct a word, change it in both.
- A row of the list may stop short of the header, so long as it has `card`, `locked` and `text`.

Timing
- A card's in and out are each automatic or set. This section is about automatic ones.
- They follow from the transcript, the cuts and the options, so changing those retimes locked cards
  too. An automatic out also follows from the ins that its card and the next really have.
- These lengths go to the nearest frame too, so 0.5 s is 13 frames at 25 a second.
- A card comes with its first word, or on the last cut that's up to 0.5 s before it or 0.12 s into
  it, but not past the word's middle. It doesn't come more than 0.12 s early over the word before.
- A cut goes to the first word that has it in reach. So if it's near the end of a very short word, a
  card that starts with the next word comes just after the cut and not on it.
- Words that are crowded more than one to a frame are spread out, so their cards come late. That
  isn't flagged, and no rate is refused for it.
- A card stays 0.5 s after its last word, at least 0.8 s in all, and long enough to be read, but
  goes two frames before the next card. A gap of under 0.5 s is closed to those two frames.
- Once it has been read and heard, a card goes on the first cut, and waits up to 0.5 s for one. The
  gap after such a cut isn't closed, however short it is.

Set times
- A set in is within 1 s of its first word's start, and not before frame 0. Both the start and the
  second go to the nearest frame. A set out is at least two frames before the next card.
- A set time is under 100 hours, like any that's read, or the list couldn't be opened again.
- A key that would break one of those limits, or rule 2 or 5, changes nothing and says why. So the
  in after a locked card can move only as far as leaves that card's out where it is.
- A time that's moved back to its automatic frame is still set.
- A set in belongs to its card's first word, and a set out to the last. A push, split or join drops
  one only if no card starts, or ends, on that word any more.
- Regrouping drops all of its passage's set times, except an in that follows a locked card, even if
  it moves no word. An edit that drops any says how many.
- If any time is set, the list ends with `set_in` and `set_out`, in seconds to three decimals, on
  every row of the card. Times that are typed into other columns aren't kept.
- Seconds may be typed on any of a card's rows, and either column may be missing. They go to the
  nearest frame at the current rate, even on a locked card.
- A list is refused if such a cell isn't a time, a card's rows give different frames, or the times
  break a limit or rule 2, even if that's only because the rate or the cuts have changed. The line
  that's named has a set time that's at fault.

Balancing
- It works on the passage that regrouping would, and is refused on a locked card. It moves no words.
- It may move any in there that's automatic and not on a cut, by up to 0.3 s (8 frames at 25 a
  second), within the limits. Those that it moves become set.
- A card is short if it's hurried or too brief. Within rule 10, balancing leaves the fewest cards
  short, and then moves the fewest frames. A hurried card that became too brief would gain a flag.
- It says how many of the passage's cards were mended, and how many are still short.

Flags and regrouping
- A card is flagged if it's hurried, up for under 0.8 s or over 7 s, has over two lines, or has a
  cut inside it within 0.5 s of either end.
- A card "ends early" if its out, set or automatic, is at or before the frame nearest its last
  word's start. That changes no automatic time and none of regrouping's choices, and refuses no key.
- A line is flagged if it's too wide, has two speakers, ends on a word that leans on the next (such
  as "the" or "Dr.", in English only), or breaks one word from either end of a sentence. Those
  last two don't count after a comma or the like, or before a pause of a second.
- "St.", "Mt." and any word made only of capitals A to Z that each have a full stop after them,
  except "I." alone, count just as "Dr." does, in flags and in regrouping. As with "Dr.", quotes and
  brackets around the word are ignored, and so is the case of "St." and "Mt.".
- Without `--names`, a dash marks where each speaker begins on a card that has several. It counts
  toward the width, and is in the subtitles but not in the list, which names the speakers.
- A word that's wider than a line is never cut or dropped. Regrouping gives it a line to itself, and
  it's flagged.
- The captioner's own edits may break the width or put two speakers on a line, and are flagged.
- Regrouping never starts two words of one card more than 7 s apart. It may leave flags, where
  every other grouping is worse.
- On the screen, a name of over nine columns loses its middle, as in `SPEA…R_01`. If it then looks
  like an earlier speaker's, it gets a number, as in `Office…#2`. The list has the whole name.
- Every flag of the card at the cursor is listed under the cards. Beside a card or a line, `…`
  stands for flags that don't fit. At 80 by 24, that list and the warnings can be read in full.
- Pushing and joining never wrap lines again. A line or a card that's left empty is gone.

Labels
- With `--names`, a label such as `Owen: ` comes before the first word and each change of speaker,
  even in the middle of a line, and no card has a dash. It has the whole name, on the screen too.
- A label counts toward its line's width, in flags and in regrouping, but not toward reading speed.
  So the first grouping and `r` may choose other cards with `--names` than without it.
- Only the label of a line's first word can stand above, and it does so on any card, even a locked
  one. Its line counts in regrouping and for "too many lines", but has no flags of its own.
- If several names are equally the widest and too wide, the refusal gives the first.
- The cursor never stops on a label. Going up or down onto one, it lands on that label's word. It
  passes over a label's own line.
- The list has no labels, and opens either way with the same cards. Subtitles that were saved the
  other way get the usual warning.

Saving
- Quitting, or Ctrl-C, asks first if the files aren't up to date, even if something else has
  changed or removed them since the save.
- If something else has changed the list, a save writes neither file, and warns.
- So it does, until it's overruled, if saving the list just as it was opened would change or drop a
  filled cell of its rows. The opening screen says so too. Both name the added columns that have a
  filled cell, and count the cards with a cell that would change, and how many of those are locked.
- Quoting, line ends, a byte order mark, the order of columns, and missing or blank cells need no
  warning. Spaces around a filled cell do, and so do cards that would be renumbered.
- A set time that's the same number, such as 9.04 for 9.040, needs no warning. One that would be
  rounded to its frame does.
- A message shortens a long file or column name. It gives a column with no name by its number, as in
  `#9`, and after about seven rows of names it only counts the rest.
- A save replaces the subtitles' file unasked only if it's missing, empty, a pipe or a device, or
  holds exactly what this session last wrote there or what the cards gave at opening. Otherwise it
  saves just the list, and warns. So it does if that file may not be read.
- Subtitles to a named pipe outside /dev are refused at each save, with the list saved.
- A warning names each file that's at risk. Saving again with the very next key overwrites them, and
  nothing else does. A file that has changed again since the warning gets a new one.
- A `w` that comes before the warning has been on the screen for a second writes nothing, leaves the
  warning up and starts the second again, when quitting too. Time for which the program is busy, or
  the terminal is holding up a frame, doesn't count.
- After a signal or a lost terminal, unsaved edits are saved, but never in a file that needs a
  warning. If the list needs one, or the save fails, they go to a new file in the working folder,
  `rescued-list-1.csv` or the next free number. Failing that too, the list is printed.
- Keys that were still waiting are then dropped, and so may be an edit that was under way. Edits
  that were discarded with `d` go to no file, even if a signal follows.
- An output that is also an input is refused, at the start and again at each save. So is a save when
  the system can't look at an input, unless that's just missing.
- The exit code is 0 after quitting, 1 for a bad file or no terminal, and 2 for a bad option.
