// What each key does.
import extra/tui
import ./app { Edit, Motion }

pub type Command = move(Motion) | change(Edit) | undo | redo | save | help | quit

pub table command_for(key: tui.Key) -> Command? {
  :left      => :move(:previous_word)
  :right     => :move(:next_word)
  :up        => :move(:previous_line)
  :down      => :move(:next_line)
  :page_up   => :move(:previous_card)
  :page_down => :move(:next_card)
  :home      => :move(:first_word)
  :end       => :move(:last_word)
  :char('p') => :move(:previous_flag)
  :char('n') => :move(:next_flag)
  :char('[') => :change(:push_back(:line))
  :char(']') => :change(:push_forward(:line))
  :char('{') => :change(:push_back(:card))
  :char('}') => :change(:push_forward(:card))
  :enter     => :change(:toggle_line_break)
  :char('s') => :change(:split)
  :char('j') => :change(:join)
  :char('l') => :change(:toggle_lock)
  :char('r') => :change(:regroup)
  :char(',') => :change(:nudge(:start, :earlier))
  :char('.') => :change(:nudge(:start, :later))
  :char('<') => :change(:nudge(:end, :earlier))
  :char('>') => :change(:nudge(:end, :later))
  :char('x') => :change(:clear_times)
  :char('b') => :change(:balance)
  :char('u') => :undo
  :char('y') => :redo
  :char('w') => :save
  :char('?') => :help
  :char('q') => :quit
  else       => none
}

pub const hint = `[ ] { } push  s split  j join  l lock  r regroup  w save  ? help  q quit`

pub const help = """
  ← →  ↑ ↓    move by a word, or by a line
  PgUp PgDn   move by a card. Home and End go to the ends
  n  p        go to the next or the previous flagged card
  [           push the line's words up to the cursor to the line above
  ]           push the line's words from the cursor on to the line below
  \{  }        the same with the card's words, to the card before or after
  Enter       start a new line at the cursor, or rejoin one that starts there
  s           split the card, so that a new one starts at the cursor
  j           join the card to the next
  ,  .        set the card's in a frame earlier or later
  <  >        set the card's out a frame earlier or later
  x           make the card's in and out automatic again
  l           lock or unlock the card
  r           regroup the passage between the nearest locked cards
  b           balance that passage, moving ins to mend hurried or brief cards
  u  y  w  q  undo, redo, save, quit

  ▼ is a cut in the picture, and ┊ is the edge of the widest line allowed.
  cps is the reading speed, in characters a second. * follows a set time.
  """
