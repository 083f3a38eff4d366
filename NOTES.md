# Notes

## Rules that always hold
1. Every word appears exactly once, in spoken order.
2. Cards come and go on whole frames and never overlap, and each is up for at least a frame.
3. Regrouping never makes a card of over two lines, or a line too wide, counting labels in both,
   except for one bare word that's too wide by itself. It never puts two speakers on one line.
4. A card that I locked keeps its words, its lines and its times, whatever I do to the others.
5. A set time stays on its frame until I move it, clear it, regroup it or take its word off that end
   of the card. While none is set, every card has its automatic times.
6. A card that goes before its last word starts is always flagged.
7. Balancing never gives a card a new flag, or shortens one that stays short.
8. With `--names`, the subtitles name every change of speaker, however I edit the cards.
9. The same cards have the same times with `--names` as without it.
10. What I saved is what I get back, set times included.
11. A save never damages my other files. Nor does it destroy what I or anyone else put in one that
    it writes, unless I've just had a second to see a warning about that file, and saved again.
12. When I reopen my own untouched files with the same inputs and options, saving takes one key.
13. My finished edits outlast a signal or a lost terminal, even if the program is busy or the
    terminal isn't taking output.

## Other rules
These are the ones that neither SPEC.md nor README.md gives.

Input
- Times count from the start of the picture, are under 100 hours, and go to the nearest frame.
- Timecodes drop no frames. A drop-frame one, with a `;`, is refused.
- The opening screen doubts the cuts if the earliest is on a later frame than the last word's end,
  or at 01:00:00:00 or later. They're used as they are.
- A transcript whose rows aren't in order of time is refused, naming the line. Words that start
  together keep the file's order.
- A word has no spaces or control characters. Words may overlap in time.
- Widths and reading speeds count terminal columns, with spaces, so a Chinese character is two.
- A list whose words differ from the transcript's is refused. To correct a word, change it in both.
- A row of the list may stop short of the header, so long as it has `card`, `locked` and `text`.

Automatic times
- Changing the transcript, the cuts or the options retimes locked cards too. An automatic out also
  follows from the ins that its card and the next really have.
- A length that's halfway between two frames is rounded up, so 0.5 s is 13 frames at 25 a second.
- A card comes with its first word, or on the last cut that's up to 0.5 s before it or 0.12 s into
  it, but not past the word's middle. It doesn't come more than 0.12 s early over the word before.
- A cut goes to the first word that has it in reach. So if it's near the end of a very short word, a
  card that starts with the next word comes just after the cut and not on it.
- A card stays 0.5 s after its last word, but goes two frames before the next card. A gap of under
  0.5 s is closed to those two frames.
- Once it has been read and heard, a card goes on the first cut, and waits up to 0.5 s for one. The
  gap after such a cut isn't closed, however short it is.

Set times
- The in after a locked card can move only as far as leaves that card's out where it is.
- A time that's moved back to its automatic frame is still set.
- Regrouping drops set times even if it moves no word. An edit that drops any says how many.
- `set_in` and `set_out` are written to three decimals, on every row of the card. Times that are
  typed into other columns aren't kept.
- Either column may be missing from a list. Typed seconds go to the nearest frame at the current
  rate, even on a locked card, and a card's rows disagree only if they give different frames.
- When a list is refused for its set times, the line that's named has one that's at fault.

Balancing
- It's refused on a locked card, and it moves no words.
- A card is short if it's hurried or too brief. A hurried card that became too brief would gain a
  flag.
- It says how many of the passage's cards were mended, and how many are still short.

Flags and regrouping
- A card is flagged if it's hurried, up for under 0.8 s or over 7 s, has over two lines, or has a
  cut inside it within 0.5 s of either end.
- A line is flagged if it's too wide, has two speakers, ends on a word that leans on the next (such
  as "the" or "Dr.", in English only), or breaks one word from either end of a sentence. Those
  last two don't count after a comma or the like, or before a pause of a second.
- Initials are any word made only of capitals A to Z that each have a full stop after them, except
  "I." alone. Quotes and brackets around them are ignored. So are those around a word such as "Dr."
  or "St.", and its case.
- A dash counts toward the width, and is in the subtitles but not in the list.
- A word that's wider than a line is never cut or dropped. Regrouping gives it a line to itself, and
  it's flagged.
- The captioner's own edits may break the width or put two speakers on a line, and are flagged.
- Regrouping may leave flags, where every other grouping is worse.
- Pushing and joining never wrap lines again. A line or a card that's left empty is gone.

The screen
- In the margin, a name of over nine columns loses its middle, as in `SPEA…R_01`. If it then looks
  like an earlier speaker's, it gets a number, as in `Office…#2`. The list has the whole name.
- Several cuts between two cards share one row, which counts them and gives the time of the last.
- Every flag of the card at the cursor is listed under the cards. Beside a card or a line, `…`
  stands for flags that don't fit.
- Cards that are edited or undone back to what was last saved count as saved again.

Labels
- A label in the middle of a line stays beside its word. That of a line's first word can stand above
  on any card, even a locked one, and its line has no flags of its own.
- If several names are equally the widest and too wide, the refusal gives the first.
- Going up or down onto a label, the cursor lands on that label's word. It passes over a label's own
  line.

Saving
- Quitting, or Ctrl-C, asks first if the files aren't up to date, even if something else has
  changed or removed them since the save.
- A save that warns about the list writes neither file.
- The list needs a warning, until that's overruled, if saving it just as it was opened would change
  or drop a filled cell of its rows. The opening screen says so too. Both name the added columns
  that have a filled cell, and count the cards with a cell that would change, and how many of those
  are locked.
- Quoting, line ends, a byte order mark, the order of columns, and missing or blank cells need no
  warning. Spaces around a filled cell do, and so do cards that would be renumbered.
- A set time that's the same number, such as 9.04 for 9.040, needs no warning. One that would be
  rounded to its frame does.
- A message shortens a long file or column name. It gives a column with no name by its number, as in
  `#9`, and after about seven rows of names it only counts the rest.
- A save replaces the subtitles' file unasked only if it's missing, empty, a pipe or a device, or
  holds exactly what this session last wrote there or what the cards gave at opening. Otherwise it
  saves just the list, and warns. So it does if that file may not be read.
- A warning names each file that's at risk, and overruling it overwrites them all. A file that has
  changed again since the warning gets a new one.
- A `w` that comes too soon writes nothing and leaves the warning up, when quitting too. Time for
  which the program is busy, or the terminal is holding up a frame, doesn't count toward the second.
- After a signal or a lost terminal, unsaved edits are never saved in a file that needs a warning.
  If the list needs one, or the save fails, they go to the spare list with the first free number.
  Failing that too, the list is printed.
- Keys that were still waiting are then dropped, and so may be an edit that was under way. Edits
  that were discarded with `d` go to no file, even if a signal follows.
- An output that is also an input is refused at the start, as it is at each save. So is a save when
  the system can't look at an input, unless that's just missing.
- The exit code is 0 after quitting, 1 for a bad file or no terminal, and 2 for a bad option.
