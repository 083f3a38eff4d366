// What each key does.
import extra/tui
import ./app { Motion }

pub type Command = move(Motion) | quit

pub table command_for(key: tui.Key) -> Command? {
  :left      => :move(:previous_word)
  :right     => :move(:next_word)
  :up        => :move(:previous_line)
  :down      => :move(:next_line)
  :page_up   => :move(:previous_card)
  :page_down => :move(:next_card)
  :home      => :move(:first_word)
  :end       => :move(:last_word)
  :char('p') => :move(:previous_flag)
  :char('n') => :move(:next_flag)
  :char('q') => :quit
  else       => none
}
