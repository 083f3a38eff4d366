// The files that a session writes. No other module changes a file.
import io
import ./caption_list
import ./captions
import ./layout { Layout }
import ./srt
import ./timeline { Timeline }

// What something else has put in the list's file.
pub type Conflict { contents: Frozen<Text> }

pub type Problem = same_file | changed_elsewhere(Conflict) | unwritable(Text)

pub fn Problem.message(self) -> Text {
  match self {
    :same_file => "an output is the same file as an input or as the other output"
    :changed_elsewhere(_) => "the list was changed by something else. Save again to overwrite it"
    :unwritable(reason) => reason
  }
}

pub type Files {
  list: Path,
  subtitles: Path?,
  pub readonly inputs: List<Path>,
  // What the list held when this session last read or wrote it, or none if it was missing.
  pub readonly last_seen: Frozen<Text>?,
}

pub spec fn Files.writes_to(self, list: Path, subtitles: Path?) -> Bool {
  @list == list and @subtitles == subtitles
}

pub fn Files.open(take list: Path, take subtitles: Path?, take inputs: List<Path>) -> Files {
  claim never uses files except [files.read]
  claim if succeeds {
    result.writes_to(old list, old subtitles) and result.inputs == old inputs
  }

  refuse_if_among(list, inputs)
  if subtitles is some(path) { refuse_if_among(path, inputs + [list]) }
  text = io.read_text(list) catch io.Error { reason: :missing, .. } {
    return Files { list, subtitles, inputs, last_seen: none }
  }

  Files { list, subtitles, inputs, last_seen: Frozen.of(text) }
}

// Says that the system was asked about each of the others, and none is the same file as the output.
spec fn was_seen_to_differ(output: Path, others: [Path]) -> Bool {
  every other in others { io.is_same_file(output, other) returned false }
}

fn refuse_if_among(output: Path, others: [Path]) {
  claim if succeeds { was_seen_to_differ(output, others) }

  for other in others {
    if io.is_same_file(output, other) { fail Problem.same_file }
  }
}

// Returns whether saving would leave the files as they are now.
pub fn Files.are_up_to_date(self, timeline: Timeline, layout: Layout) -> Bool {
  if not @is_list_up_to_date(timeline, layout) { return false }
  path = @subtitles else return true
  needs_no_write(path, srt.write(captions.of(timeline, layout), timeline.style.rate))
}

pub fn Files.is_list_up_to_date(self, timeline: Timeline, layout: Layout) -> Bool {
  needs_no_write(@list, caption_list.write(captions.of(timeline, layout), timeline.style.rate))
}

// A file that can't be read is written again, which reports whatever is wrong.
fn needs_no_write(path: Path, text: Str) -> Bool {
  (is_stream(path) or io.read(path) == text.bytes) catch _ { false }
}

// A pipe or a terminal holds nothing that could be out of date, and reading one would wait.
fn is_stream(path: Path) -> Bool { io.stat(path)?.kind is some(:pipe | :socket | :char_device) }

// The list goes first, since the subtitles can be made again from it. Each output is checked again
// before it's written, since its name may have become a link to an input. Someone else's changes to
// the list are overwritten only if they're the ones that she has `overruled`.
pub fn Files.save(edit self, timeline: Timeline, layout: Layout, overruled: Conflict?) {
  // Only the two outputs are written, and never over an input or over each other.
  claim never uses files except [files.read, io.update, io.save]
  claim before io.update(path, _, _, _) {
    path == old @list and was_seen_to_differ(path, old @inputs)
  }

  claim before io.save(path, _, _) {
    path == old @subtitles and was_seen_to_differ(path, old @inputs + [old @list])
  }

  claim @writes_to(old @list, old @subtitles) and @inputs == old @inputs

  (list, rate) = (captions.of(timeline, layout), timeline.style.rate)
  {
    refuse_if_among(@list, @inputs)
    @save_list(caption_list.write(list, rate), overruled)
    if @subtitles is some(path) {
      // Two names for a new file can only be seen to be the same once it exists.
      refuse_if_among(path, @inputs + [@list])
      io.save(path, srt.write(list, rate))
    }
  } catch io.Error(e) {
    fail Problem.unwritable("{e}")
  }
}

fn Files.save_list(edit self, text: Str, overruled: Conflict?) {
  io.update(@list, had => {
    if had is some(bytes) {
      contents = Frozen.of(bytes.utf8_lossy())
      if @last_seen != contents and overruled?.contents != contents {
        fail Problem.changed_elsewhere(Conflict { contents })
      }
    }

    copy text.bytes
  })

  @last_seen = Frozen.of(Text(text))
}

// Keeps a list that couldn't be saved in a new file in the working folder, and returns its name.
pub fn save_spare(list: Str) -> Text {
  // It replaces nothing.
  claim never uses files except [io.save_new]

  var number = 1
  loop {
    name = "rescued-list-{number}.csv"
    io.save_new("./{name}", list) catch io.Error { reason: :exists, .. } {
      number += 1
      continue
    }

    return name
  }
}
