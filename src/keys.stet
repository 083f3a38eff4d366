// What each key does.
import extra/tui
import ./app { Edit, Motion }

pub type Command = move(Motion) | change(Edit) | undo | redo | save | quit

pub table command_for(key: tui.Key) -> Command? {
  :left      => :move(:previous_word)
  :right     => :move(:next_word)
  :up        => :move(:previous_line)
  :down      => :move(:next_line)
  :page_up   => :move(:previous_card)
  :page_down => :move(:next_card)
  :home      => :move(:first_word)
  :end       => :move(:last_word)
  :char('p') => :move(:previous_flag)
  :char('n') => :move(:next_flag)
  :char('[') => :change(:push_back(:line))
  :char(']') => :change(:push_forward(:line))
  :char('{') => :change(:push_back(:card))
  :char('}') => :change(:push_forward(:card))
  :enter     => :change(:toggle_line_break)
  :char('s') => :change(:split)
  :char('j') => :change(:join)
  :char('l') => :change(:toggle_lock)
  :char('r') => :change(:regroup)
  :char('u') => :undo
  :char('y') => :redo
  :char('w') => :save
  :char('q') => :quit
  else       => none
}

pub const hint = `[ ] { } push  s split  j join  l lock  r regroup  w save  q quit`
