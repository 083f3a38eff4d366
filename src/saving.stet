// The files that a session writes. No other module changes a file.
import io
import ./caption_list
import ./captions
import ./layout { Layout }
import ./timeline { Timeline }

pub type Problem = is_input | changed_elsewhere | unwritable(Text)

pub fn Problem.message(self) -> Text {
  match self {
    :is_input => "an output is the same file as an input"
    :changed_elsewhere => "the list was changed by something else. Save again to overwrite it"
    :unwritable(reason) => reason
  }
}

pub type Files {
  list: Path,
  inputs: List<Path>,
  // What the list held when this session last read or wrote it, or none if it was missing.
  pub readonly last_seen: Frozen<Text>?,
}

pub fn Files.open(take list: Path, take inputs: List<Path>) -> Files {
  refuse_if_among(list, inputs)
  text = io.read_text(list) catch io.Error { reason: :missing, .. } {
    return Files { list, inputs, last_seen: none }
  }

  Files { list, inputs, last_seen: Frozen.of(text) }
}

fn refuse_if_among(output: Path, others: [Path]) {
  for other in others {
    if io.is_same_file(output, other) { fail Problem.is_input }
  }
}

// Returns whether saving would leave the files as they are.
pub fn Files.are_up_to_date(self, timeline: Timeline, layout: Layout) -> Bool {
  @last_seen?.value == caption_list.write(captions.of(timeline, layout), timeline.style.rate)
}

pub fn Files.save(edit self, timeline: Timeline, layout: Layout) {
  list = captions.of(timeline, layout)
  @save_list(caption_list.write(list, timeline.style.rate)) catch io.Error(e) {
    fail Problem.unwritable("{e}")
  }
}

// Someone else's changes to the list are overwritten only at the second try.
fn Files.save_list(edit self, text: Str) {
  var found: Text? = none
  io.update(@list, had => {
    if had is some(bytes) and @last_seen?.value != bytes.utf8_lossy() {
      found = bytes.utf8_lossy()
      fail Problem.changed_elsewhere
    }

    copy text.bytes
  }) catch Problem(problem) {
    @last_seen = found.map(theirs => Frozen.of(theirs))
    fail problem
  }

  @last_seen = Frozen.of(Text(text))
}
