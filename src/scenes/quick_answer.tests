// Three tight cards, which the scenes of set times, balancing and keys share.
import server/scenarios { HostProcess }
import ./captioner { open_editor, shown_times }
import ./machine { with_transcript, write_list }

// Bob's card is too brief, and can only borrow from Ann's first, whose last word starts at this
// time.
pub fn with_quick_answer(last_start: Str, scene: fn(HostProcess)) {
  transcript = """
    start,end,speaker,word
    1.0,1.3,Ann,Did
    1.4,1.7,Ann,you
    1.8,2.3,Ann,find
    {last_start},3.0,Ann,it?
    3.0,3.3,Bob,Yes.
    3.56,4.0,Ann,Good.
    """
  with_transcript(transcript, () => {
    write_list(["1,no,Did you find it?", "2,no,Yes.", "3,yes,Good."])
    program = open_editor("--srt h.srt")
    expect three_times(program) == "25-73 75-87 89-113"
    scene(program)
  })
}

pub fn three_times(program: HostProcess) -> Text {
  [1, 2, 3].map(card => shown_times(program, card)).join(" ")
}
