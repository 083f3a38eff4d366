# Caption Card Regrouper

A full-screen terminal program for pushing timed words between caption lines and cards. It retimes
the cards as you go, flags hurried reading and awkward breaks, regroups the passage between locked
cards, and saves a timed caption list.

    stet build
    tmp/main examples/harbor.csv tmp/list.csv --cuts examples/harbor-cuts.txt --srt tmp/harbor.srt

The first run groups the whole transcript. If the list is there already, you carry on from it.
`--fps` sets the frame rate (25; NTSC rates such as 29.97 work too), `--width` the characters on a
line (37), and `--cps` the reading speed in characters a second (17).

## Keys
| Key | What it does |
|-|-|
| Arrows, PgUp, PgDn, Home, End | Move by a word, a line or a card, or to either end |
| `n` `p` | Go to the next or the previous flagged card |
| `[` `]` | Push the line's words up to the cursor to the line above, or those from the cursor on to the line below, even if that's on another card |
| `{` `}` | The same with the card's words, to the card before or after |
| Enter | Start a new line at the cursor, or rejoin one that starts there |
| `s` `j` | Split the card at the cursor, or join it to the next |
| `l` | Lock or unlock the card |
| `r` | Regroup the passage between the nearest locked cards, or the transcript's ends |
| `u` `y` | Undo, redo |
| `w` `q` `?` | Save, quit, help |

## Files
- **The transcript** is a UTF-8 CSV table with the columns `start`, `end`, `speaker` and `word`, and
  a row for each word, in spoken order. Times are in seconds.
- **The cuts** are one to a line, in seconds or as `HH:MM:SS:FF`. `#` starts a comment.
- **The list** is a CSV table with a row for each line: `card`, `in`, `out`, `in_frame`,
  `out_frame`, `locked`, `speaker` and `text`. `out` is the first frame without the card.
- **The subtitles,** if you ask for them, are SubRip, with each frame's time to the millisecond.

## What's proved, and what's only tested
Proved, for every transcript and any edits:
- The captions have every word exactly once, in spoken order.
- No two captions overlap, and each is up for at least a frame. Their times are whole frames, since
  they're held as frame numbers.
- Each card that regrouping makes has at most two lines, with one speaker on each. Each line fits
  the width, unless it's a single word that's too wide by itself.
- No push, split, join, line break or regrouping changes the words or lines of a locked card.
- A card stays until there's been time to read it and its words have been spoken, to within 0.12 s,
  unless the next card is due. Working out the reading time and the end of the speech is only tested.

Only tested:
- Reading the files, measuring a word's width, and turning times into frames and timecodes.
- Writing the captions out as the list and the subtitles, and reading the list back.
- That each key makes the edit that it should, against a plain model, and undo and redo.
- That regrouping takes just the passage between the locks, and finds its cheapest grouping.
- The flags, meeting the cuts, and that a locked card keeps its times.
- Saving through crashes and disk faults, from two sessions at once, and after a signal.
- The screen, at any size. Ten hours of speech open in about half a second.

Indexes and arithmetic that aren't proved safe are checked at run time. If one fails while a key is
handled, that key is undone and the session goes on.

## The code
In src/, `layout` and `edits` hold the grouping, `timeline` times it, `phrasing` and `flags` judge
it, and `regroup` and `scoring` search for a better one. `app` is a session, `view`, `board` and
`strip` draw it, and `saving` writes the files.
