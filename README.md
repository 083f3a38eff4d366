# Caption Card Regrouper

This is a full-screen terminal program that helps you turn a timed transcript into captions. A
**card** is a block of text that viewers see at once, usually of one or two lines. It comes on one
frame of the picture, its **in**, and goes on another, its **out**.

The program groups the words into cards, and you improve on that by pushing words between lines and
cards, and by splitting or joining cards. As you work, it retimes the cards to suit the speech and
the camera's cuts, and flags hurried reading and awkward breaks. It saves the cards as a timed
caption list, which you can carry on from later, and as subtitles if you ask for them.

## From a transcript to subtitles
You start with a transcript, which has a row for each word, with its times in seconds and its
speaker. This is how examples/harbor.csv begins:

    start,end,speaker,word
    1.20,1.35,Mara,I
    1.37,1.70,Mara,never
    1.72,2.13,Mara,thought

You may also list the cuts in the picture, so that cards can come and go with them. This is how
examples/harbor-cuts.txt begins:

    # Timecodes at 25 frames a second
    00:00:05:20
    00:00:10:24

Build the program in the project's top folder. Then run it with the transcript and a name for the
list, and here also with the cuts and a name for the subtitles:

    stet build
    tmp/main examples/harbor.csv tmp/list.csv --cuts examples/harbor-cuts.txt --srt tmp/harbor.srt

There's no list yet, so it groups the whole transcript. Above each card's lines are its in and out,
how long it's up, and how many characters a second a viewer has to read:

     Card 1 of 14 · 0 flagged · unsaved                   25 fps · 37 wide · 17 cps
    ▌ #1         00:00:01:05 → 00:00:05:18  4.5s 15.9 cps
    ▌ Mara       I never thought the ferry would come ┊
    ▌ Mara       back to the island after the storm.  ┊
                 ▼ cut at 00:00:05:20
      #2         00:00:05:20 → 00:00:09:02  3.3s  9.8 cps
      Owen       It hasn't. That's the mail boat.     ┊

To give Owen's sentences a card each, press PgDn to go to card 2, the right arrow twice to reach
"That's", and `s` to split the card there. Then press `w` to save and `q` to quit. The list,
tmp/list.csv, now has a row for each line of each card:

    card,in,out,in_frame,out_frame,locked,speaker,text
    1,00:00:01:05,00:00:05:18,30,143,no,Mara,I never thought the ferry would come
    1,00:00:01:05,00:00:05:18,30,143,no,Mara,back to the island after the storm.
    2,00:00:05:20,00:00:06:22,145,172,no,Owen,It hasn't.
    3,00:00:06:24,00:00:09:02,174,227,no,Owen,That's the mail boat.

The subtitles, tmp/harbor.srt, have the same cards in a form that a video player reads:

    1
    00:00:01,200 --> 00:00:05,720
    I never thought the ferry would come
    back to the island after the storm.

    2
    00:00:05,800 --> 00:00:06,880
    It hasn't.

Run the same command again to carry on from the list. On a longer job, press `n` to go from one
flagged card to the next. Lock each card that you're happy with, so that no edit changes it, and
press `r` to have the program regroup the passage between two locks.

## Options
| Option | What it gives | Default |
|-|-|-|
| `--cuts FILE` | The cuts in the picture | None |
| `--srt FILE` | Where to save the subtitles | None |
| `--fps RATE` | Frames a second. NTSC rates such as 29.97 work too | 25 |
| `--width N` | The characters on a line | 37 |
| `--cps N` | The reading speed, in characters a second | 17 |
| `--names` | The speakers' names in the subtitles | Off |

## Keys
| Key | What it does |
|-|-|
| Arrows, PgUp, PgDn, Home, End | Move by a word, a line or a card, or to either end |
| `n` `p` | Go to the next or the previous flagged card |
| `[` `]` | Push the line's words up to the cursor to the line above, or those from the cursor on to the line below, even if that's on another card |
| `{` `}` | The same with the card's words, to the card before or after |
| Enter | Start a new line at the cursor, or rejoin one that starts there |
| `s` `j` | Split the card at the cursor, or join it to the next |
| `,` `.` | Set the card's in a frame earlier or later |
| `<` `>` | Set the card's out a frame earlier or later |
| `x` | Make the card's in and out automatic again |
| `l` | Lock or unlock the card |
| `r` | Regroup the passage between the nearest locked cards, or the transcript's ends |
| `b` | Balance that passage, by moving its ins to mend hurried or too brief cards |
| `u` `y` | Undo, redo |
| `w` `q` `?` | Save, quit, help |

## Files
- **The transcript** is a UTF-8 CSV table with the columns `start`, `end`, `speaker` and `word`, and
  a row for each word, in spoken order. Times are in seconds.
- **The cuts** are one to a line, in seconds or as `HH:MM:SS:FF`. `#` starts a comment. They count
  from 00:00:00:00, and the opening screen says if they seem not to.
- **The list** is a CSV table with a row for each line: `card`, `in`, `out`, `in_frame`,
  `out_frame`, `locked`, `speaker` and `text`. `out` is the first frame without the card. If any
  time is set, `set_in` and `set_out` follow, in seconds. You may type seconds there too, on any of
  a card's rows. The list is refused if they aren't times, disagree or break a limit.
- **The subtitles,** if you ask for them, are SubRip, with each frame's time to the millisecond.
- **A spare list,** such as `rescued-list-1.csv`, appears in the working folder if a session is cut
  off and its list can't be saved. Open it as you would any list.

A save warns before it destroys anything: a list that something else has changed, cells of the list
that it would retime or drop, or a file in the subtitles' place that doesn't hold your cards. To
overwrite, let the warning stand for a second, and save again with the very next key. A `w` that
comes sooner starts the second again.

Automatic times follow from the transcript, the cuts and the options, so give the same ones each
time. With others, a set time may break a limit, and then the list is refused until you change or
empty that cell.

## Set times
A card's in and out are automatic until you set them, and a `*` follows each set time. An automatic
out gives way to a set in. A key changes nothing, and says why, if it would break one of these:
- A set in is within 1 s of its first word's start, and not before frame 0.
- A set out is at least two frames before the next card.
- No cards overlap, and each is up for at least a frame.
- A locked card's times don't change.

A card that goes at or before its last word's start is flagged "ends early". Your keys may do that,
but balancing never does.

A set in belongs to its card's first word, and a set out to the last. An edit that takes the word
off that end of the card drops the time, and says so. Regrouping drops all of its passage's set
times, except an in that follows a locked card.

Balancing may move any automatic in that isn't on a cut by up to 0.3 s, which sets it. It gives no
card a new flag, and shortens none that stays hurried or too brief. Given that, it leaves the fewest
such cards, and then moves the fewest frames.

## Speakers' names
On a card with several speakers, a dash marks where each begins. With `--names`, labels take the
place of dashes, on the screen and in the subtitles. A label, as in `Owen: Quite.`, comes before the
first word and before each word whose speaker differs from that of the word before. It goes with its
word through every edit, and the cursor never stops on it.

A label counts toward its line's width, so regrouping leaves room for it, but not toward reading
speed. If a line's first word and its label are too wide together, the label stands on a line of its
own just above, which counts as one of the card's lines.

The list has no labels and no rows for them, and opens either way with the same cards and times.
They may then be flagged as too wide or for too many lines, until you edit or regroup them.
Subtitles that were saved the other way get a warning before they're replaced.

## Limits
- A warning counts as on the screen once the terminal has taken it, though a slow link may show it
  later, and a window of only a few rows cuts it short.
- If a signal comes while the terminal takes no output, your edits are saved at once, but the
  program takes about ten seconds to end, and can't tell you if they went to a spare list. SIGKILL
  or a second SIGINT ends it whether or not it has saved.
- Alt with a character does only what an unassigned key does. A terminal sends it as Esc and then
  the character, so those two are taken as Alt if they arrive together: within 50 ms, or while the
  program is busy.
- "St.", "Mt." and initials such as "K." or "U.S." are taken to start a name, as "Dr." is. So a
  sentence that really ends on "U.S." is misjudged: a break after it is flagged, and regrouping
  avoids one.
- Each word needs a frame of its own, so at a very low frame rate cards come late, with no flag. At
  `--fps 1`, two minutes of speech end three minutes late.
- A word such as `<unk>` goes into the subtitles as it is, and a player may hide it as a tag.
- Words are joined with spaces, even in Chinese or Japanese.
- Regrouping chooses its cards by their automatic times, and doesn't work around a set in at either
  end of the passage, beside a lock. So one can get it refused, though another grouping would fit.
- A label is never shortened, so each name and its colon have to fit the width. Otherwise `--names`
  is refused at the start, with the widest name and the width that it needs.
- Undo's history grows without bound until you quit. On ten hours of speech, moving a time by a
  frame 2,000 times takes the program to about 730 MB.
- A time can't be set at 100 hours or later.
- Balancing ten hours takes about 0.1 s at 25 frames a second, but over 10 s at `--fps 1000`.
- `--srt` can't write to a named pipe outside /dev. Each save refuses it, and saves just the list.

## What's proved, and what's only tested
These are proved for any transcript and any edits. Lengths of time go to the nearest frame.

Words and lines:
- The captions have every word exactly once, in spoken order, with the lines and locks of your
  cards.
- The first grouping and regrouping give each caption at most two lines, counting a label's own,
  with one speaker on each, and words that start within 7 s of each other. Regrouping does so for
  the whole passage between the locks, and changes no other card.
- Each of those lines fits the width, counting its dash or label. The one exception is a bare word
  that's too wide by itself.
- While no time is set, regrouping is refused only on a locked card.
- With `--names`, the captions have a label on the first word and on each change of speaker, on no
  other word, and no dash. Without it they have no label. A label stands above just if it's too wide
  with its line's first word.

Times:
- No two captions overlap, and each is up for at least a frame. All their times are whole frames.
- A caption has its card's set times. A set in is within 1 s of its first word's start, and a set
  out at least two frames before the next caption, whether it came from a key or from the list.
- With an automatic in, a caption comes between 0.5 s before its first word starts and 0.12 s after.
  Words that are crowded in before it can delay it further, by a frame each.
- With an automatic out, a caption stays for at least 0.8 s, for long enough to be read, and until
  its words have been spoken, to within 0.12 s. It goes sooner only if the next is due within two
  frames. Once it has stayed that long, it stays past no cut.
- While no time is set, a card's times don't depend on how the other words are grouped.
- The same cards have the same times with `--names` as without it.
- Any card whose out is at or before its last word's start is judged to have a flag. That the screen
  shows it, as "ends early", is only tested.

Editing:
- No edit changes the words, lines or times of a locked card. Locking or unlocking changes that one
  lock and nothing else.
- Through pushes, splits, joins and line breaks, a set time stays on its frame while a card still
  starts, or ends, on its word. Setting a time changes no other set time, and `x` clears only those
  of its own card.
- Each edit is one step to undo, and undo takes a run of edits back one at a time. Redo reverses the
  undo that you've just made. Going on after a redo, to redo more or to undo further back, is only
  tested.
- The count of flagged cards is never out of date.

Saving:
- A save writes only the list and the subtitles. Each time, it first checks that neither is the
  transcript or the cuts, and that the subtitles' file isn't the list. Nothing else writes a file,
  except a spare list, which is always a new one.
- Unless you overrule a warning, a save replaces the list only if it's as the session last read or
  wrote it, and nothing in it was found that would be lost. It writes the subtitles only where it
  has just found nobody's work. Remembering what the files held, and finding what would be lost, are
  only tested.
- Overruling a warning overwrites only what that warning was about. A signal or a lost terminal
  overrules nothing.
- A key overrules a warning only if a second on the screen was counted for it. The counting is only
  tested.

Where the proofs stop:
- Those about captions start from the words and cuts as they were read, and stop before the captions
  are written out as text. They take the widths of words and names from the Unicode library.
- A link or a change that's made in the instant between a save's check and its write isn't noticed.
  A file of over 16 MB in the subtitles' place counts as unchanged since the warning if it's the
  same file, with the same size and time.
- None says that the program finishes what it's doing, or that it doesn't panic.

These are only tested:
- Reading the files and the options, and writing timecodes.
- Which words get a dash. Writing the captions out as the list and the subtitles, with their dashes
  or labels, and reading the list back, set times included.
- That each key makes the edit that it should. Pushes, splits, joins and line breaks are compared
  with a plain model, and long runs of edits are undone. That Alt with a character makes none.
- That a key moves a time by one frame, which set times an edit or regrouping drops, and that an
  edit among set times is refused only if it breaks a limit.
- That balancing finds an answer, moves only the ins that it may and no further than 0.3 s, and
  leaves the fewest cards short with the fewest frames moved. It's compared with trying every move.
- That regrouping finds its cheapest grouping. Its costs are matters of taste, and aren't pinned.
- The exact frames at which a card comes and goes, such as which cut it meets, its 0.5 s after the
  last word and the gap before the next. They're compared with a plain model at nine rates.
- Which other cards and lines are flagged.
- That a save happens, and saving through crashes and disk faults, from two sessions at once, and
  after a signal or a lost terminal. That a warning says what would be lost, that only a save with
  the very next key overrules it, and that your own untouched files need none.
- That a session doesn't end unasked with your edits in no file, even if it's busy or its terminal
  has stalled.
- When the opening screen doubts the cuts.
- The screen's text, and that it's drawn at any size, but not its colors. That the cursor's flags
  and the warnings fit 80 by 24. Ten hours of speech open in about half a second.

These are checked at run time:
- On every call, that balancing changed only automatic ins, gave no card a new flag, and shortened
  none that stays short. If it had, the key would be undone.
- Indexes, arithmetic and `require` lines that aren't proved safe. If one fails while a key is
  handled, that key is undone and the session goes on.
- That the program uses only the files that its command line names, and spare lists, by the limits
  in package.stet.

## The code
These are the modules in src/.

| Job | Modules |
|-|-|
| Starting | `main` reads the options and the files, runs the editor, and rescues the edits if it's cut off. |
| Inputs | `transcript` and `cuts` read theirs, with the help of `input` and `timecode`. `house_style` has the figures that captions keep to. |
| Cards | `layout` and its part `edits` hold the grouping. `dialogue` places the dashes and labels. |
| Times | `timeline` gives the automatic times, and `timing` the real ones and their limits. |
| Judging | `phrasing` and `flags` say what's wrong. `regroup` and `scoring` search for a better grouping, and `balance` for better ins. |
| A session | `app` holds it, with its undo. `motions` says where the cursor goes, and `edit_report` words what an edit did. |
| Keys | `keys` says what each one means, and `view` carries it out. `overruling` has the rule that a warning needs a second on the screen, and times it. |
| The screen | `view` puts it together from `board`, which draws the cards, and `strip`, which draws the seconds around the cursor. `margin` shortens the names beside the lines. `display` holds output back from a terminal that may stall. |
| Outputs | `captions` gives the cards their words and times, which `caption_list` and `srt` turn into text. `list_reader` reads a list back, by the columns in `caption_list`. |
| Saving | `saving` writes the files. `list_loss` finds what a save would lose of the list, and `warnings` words what you're warned of. |

In the code, as here, a label is always a speaker's name in the subtitles.

There are three kinds of test:
- A module's own tests are beside it, in a .tests file. Those of `motions` and `edit_report` are in
  app.tests, and those of `keys`, `board` and `margin` in view.tests.
- A scene runs the whole program on a simulated machine. src/main.tests has those about starting it,
  and src/scenes/ has a file for each other subject. Their shared helpers are there too, in
  `captioner`, `machine` and `quick_answer`.
- The scripts in test/ run the built program on a real terminal, for ten-hour inputs, stalls and
  devices. The Python ones share harness.py, which drives it, and harbor.py, which makes an input.

`stet test` runs the first two kinds, `stet test --scripts` runs all three, and `stet prove` proves
the claims.
