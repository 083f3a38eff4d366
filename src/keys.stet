// What each key does.
import extra/tui
import ./app { Edit }
import ./motions { Motion }

// A session is `finished` only if she has quit, and not if it was cut off.
pub type Mode = editing | reading_help | confirming_quit | finished

pub type Command =
  | move(Motion)
  | change(Edit)
  | undo
  | redo
  | save
  | help
  | quit
  | discard
  | go_back
  | no_job

// Returns none for an event that's left to the widgets, such as Ctrl-Z.
pub fn command_for(mode: Mode, event: tui.Event) -> Command? {
  match event {
    :key(key, :plain) => job_of(mode, key)
    :key(:char('c'), :ctrl) => job_of(mode, :char('q'))
    :key(:char(_) | :enter | :tab | :backspace, :alt) => job_of_unassigned_key(mode)
    else => none
  }
}

fn job_of(mode: Mode, key: tui.Key) -> Command {
  match (mode, key) {
    (:editing | :confirming_quit, :char('w')) => :save
    (:editing, _) => job_in_editing(key)
    (:confirming_quit, :char('d')) => :discard
    (:confirming_quit, :escape) => :go_back
    else => job_of_unassigned_key(mode)
  }
}

fn job_of_unassigned_key(mode: Mode) -> Command {
  if mode is :reading_help { :go_back } else { :no_job }
}

table job_in_editing(key: tui.Key) -> Command {
  :left      => :move(:previous_word)
  :right     => :move(:next_word)
  :up        => :move(:previous_line)
  :down      => :move(:next_line)
  :page_up   => :move(:previous_card)
  :page_down => :move(:next_card)
  :home      => :move(:first_word)
  :end       => :move(:last_word)
  :char('p') => :move(:previous_flag)
  :char('n') => :move(:next_flag)
  :char('[') => :change(:push_back(:line))
  :char(']') => :change(:push_forward(:line))
  :char('{') => :change(:push_back(:card))
  :char('}') => :change(:push_forward(:card))
  :enter     => :change(:toggle_line_break)
  :char('s') => :change(:split)
  :char('j') => :change(:join)
  :char('l') => :change(:toggle_lock)
  :char('r') => :change(:regroup)
  :char(',') => :change(:nudge(:start, :earlier))
  :char('.') => :change(:nudge(:start, :later))
  :char('<') => :change(:nudge(:end, :earlier))
  :char('>') => :change(:nudge(:end, :later))
  :char('x') => :change(:clear_times)
  :char('b') => :change(:balance)
  :char('u') => :undo
  :char('y') => :redo
  :char('?') => :help
  :char('q') => :quit
  else       => :no_job
}

pub const hint = `[ ] { } push  s split  j join  l lock  r regroup  w save  ? help  q quit`

pub const help = """
  ← →  ↑ ↓    move by a word, or by a line
  PgUp PgDn   move by a card. Home and End go to the ends
  n  p        go to the next or the previous flagged card
  [           push the line's words up to the cursor to the line above
  ]           push the line's words from the cursor on to the line below
  \{  }        the same with the card's words, to the card before or after
  Enter       start a new line at the cursor, or rejoin one that starts there
  s           split the card, so that a new one starts at the cursor
  j           join the card to the next
  ,  .        set the card's in a frame earlier or later
  <  >        set the card's out a frame earlier or later
  x           make the card's in and out automatic again
  l           lock or unlock the card
  r           regroup the passage between the nearest locked cards
  b           balance that passage, moving ins to mend hurried or brief cards
  u  y  w  q  undo, redo, save, quit

  ▼ is a cut in the picture, and ┊ is the edge of the widest line allowed.
  cps is the reading speed, in characters a second. * follows a set time.
  """
