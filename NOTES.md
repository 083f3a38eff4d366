# Notes

## Open questions
- **What should regrouping do with a word that is wider than a line?** No grouping can respect the
  width then. The word is never cut or dropped: it gets a line to itself, and is flagged.
- **What if a transcript's rows aren't in order of time?** It's refused, naming the line, since
  sorting would hide a mistyped time. Words that start together keep the file's order.
- **Do the width and one speaker to a line bind the captioner too?** The spec asks them only of
  regrouping, so her own edits may break them, and are flagged.

## Rules that always hold
1. Every word appears exactly once, in spoken order.
2. Cards never overlap in time, and each is up for at least a frame.
3. Every card comes and goes on a whole frame.
4. Regrouping never makes a line too wide, and never puts two speakers on one line.
5. A card that I locked keeps its words, its lines and its times until I unlock it.
6. What I saved is what I get back, and a save never damages my other files.
