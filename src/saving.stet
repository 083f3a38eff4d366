// The files that a session writes. No other module changes a file.
import io
import ./caption_list
import ./captions
import ./layout { Layout }
import ./list_loss { Loss }
import ./srt
import ./timeline { Timeline }
import ./timing
import ./warnings { Conflict, Warning }

pub type Problem = same_file | would_lose_work(Warning) | unwritable(Text)

pub fn Problem.message(self) -> Text {
  match self {
    :same_file => "an output is the same file as an input or as the other output"
    :would_lose_work(warning) => warning.reason()
    :unwritable(reason) => reason
  }
}

pub type Files {
  list: Path,
  subtitles: Path?,
  pub readonly inputs: List<Path>,
  // What the list held when this session last read or wrote it, or none if it was missing.
  pub readonly last_seen: Frozen<Text>?,
  // What saving the list as it was opened would lose, until the list has been saved.
  pub readonly loss: Loss? = none,
  // The subtitles that the cards gave at opening, and those that this session last wrote.
  first_subtitles: Frozen<Text> = Frozen.of(""),
  last_subtitles: Frozen<Text> = Frozen.of(""),
}

pub spec fn Files.writes_to(self, list: Path, subtitles: Path?) -> Bool {
  @list == list and @subtitles == subtitles
}

pub fn Files.open(take list: Path, take subtitles: Path?, take inputs: List<Path>) -> Files {
  claim never uses files except [files.read]
  claim if succeeds {
    result.writes_to(old list, old subtitles) and result.inputs == old inputs
  }

  refuse_if_among(list, inputs)
  if subtitles is some(path) { refuse_if_among(path, inputs + [list]) }
  text = io.read_text(list) catch io.Error { reason: :missing, .. } {
    return Files { list, subtitles, inputs, last_seen: none }
  }

  Files { list, subtitles, inputs, last_seen: Frozen.of(text) }
}

// Takes note of the cards that the session opens with.
pub fn Files.start_from(edit self, timeline: Timeline, layout: Layout) {
  proved require timing.obeys_limits(timeline, layout)
  claim @writes_to(old @list, old @subtitles) and @inputs == old @inputs
  claim @last_seen == old @last_seen

  (list, rate) = (captions.of(timeline, layout), timeline.style.rate)
  if @last_seen is some(opened) {
    @loss = list_loss.between(opened.value, caption_list.write(list, rate))
  }

  if @subtitles is not none { @first_subtitles = Frozen.of(srt.write(list, rate)) }
}

// Says that the system was asked about each of the others, and none is the same file as the output.
spec fn was_seen_to_differ(output: Path, others: [Path]) -> Bool {
  every other in others { io.is_same_file(output, other) returned false }
}

fn refuse_if_among(output: Path, others: [Path]) {
  claim if succeeds { was_seen_to_differ(output, others) }

  for other in others {
    if io.is_same_file(output, other) { fail Problem.same_file }
  }
}

// Returns whether saving would leave the files as they are now.
pub fn Files.are_up_to_date(self, timeline: Timeline, layout: Layout) -> Bool {
  proved require timing.obeys_limits(timeline, layout)

  if not @is_list_up_to_date(timeline, layout) { return false }
  path = @subtitles else return true
  needs_no_write(path, srt.write(captions.of(timeline, layout), timeline.style.rate))
}

pub fn Files.is_list_up_to_date(self, timeline: Timeline, layout: Layout) -> Bool {
  proved require timing.obeys_limits(timeline, layout)

  needs_no_write(@list, caption_list.write(captions.of(timeline, layout), timeline.style.rate))
}

// A file that can't be read is written again, which reports whatever is wrong.
fn needs_no_write(path: Path, text: Str) -> Bool {
  (is_pipe_or_device(path) or io.read(path, text.size) == text.bytes) catch _ { false }
}

// These hold nothing that could be out of date, and reading one might wait.
fn is_pipe_or_device(path: Path) -> Bool {
  io.stat(path)?.kind is some(:pipe | :socket | :char_device | :block_device)
}

// The list goes first, since the subtitles can be made again from it. Each output is checked again
// before it's written, since its name may have become a link to an input. Someone's work is
// overwritten only if it's just what she was shown in the warning that she has `overruled`.
pub fn Files.save(edit self, timeline: Timeline, layout: Layout, overruled: Warning?) {
  proved require timing.obeys_limits(timeline, layout)

  // Only the two outputs are written, and never over an input or over each other.
  claim never uses files except [files.read, io.update, io.save]
  claim before io.update(path, _, _, _) {
    (path == old @list and was_seen_to_differ(path, old @inputs))
      or (path == old @subtitles and was_seen_to_differ(path, old @inputs + [old @list]))
  }

  claim before io.save(path, _, _) {
    path == old @subtitles and was_seen_to_differ(path, old @inputs + [old @list])
  }

  claim @writes_to(old @list, old @subtitles) and @inputs == old @inputs

  (list, rate) = (captions.of(timeline, layout), timeline.style.rate)
  {
    refuse_if_among(@list, @inputs)
    @save_list(caption_list.write(list, rate), overruled?.list) catch Conflict(conflict) {
      // A look that fails mustn't hide the warning. The next save looks again before it writes.
      subtitles = @subtitles_conflict() catch _ { none }
      fail Problem.would_lose_work(Warning { list: conflict, subtitles })
    }

    if @subtitles is some(path) {
      // Two names for a new file can only be seen to be the same once it exists.
      refuse_if_among(path, @inputs + [@list])
      @save_subtitles(path, srt.write(list, rate), overruled?.subtitles) catch Conflict(conflict) {
        fail Problem.would_lose_work(Warning { list: none, subtitles: conflict })
      }
    }
  } catch io.Error(e) {
    fail Problem.unwritable("{e}")
  }
}

fn Files.save_list(edit self, text: Str, overruled: Conflict?) {
  io.update(@list, had => {
    // A list is replaced only if it's as it was last seen and would lose nothing, or as she was
    // warned.
    claim if succeeds and had is some(bytes) {
      (@last_seen is some(seen) and seen.bytes == bytes and @loss is none)
        or (overruled is some(warned) and warned.is_about(bytes))
    }

    if had is some(bytes) and @list_conflict(bytes) is some(found) and overruled != found {
      fail found
    }

    copy text.bytes
  })

  (@last_seen, @loss) = (Frozen.of(Text(text)), none)
}

// Returns what saving over a list that holds these bytes would destroy, if anything.
fn Files.list_conflict(self, bytes: [u8]) -> Conflict? {
  is_unchanged = @last_seen is some(seen) and seen.bytes == bytes
  if is_unchanged and @loss is none { return none }
  Conflict.new(@list, :bytes(Frozen.of(copy bytes)), if is_unchanged { @loss } else { none })
}

fn Files.save_subtitles(edit self, path: Path, text: Str, overruled: Conflict?) {
  // The file is written only if a look has just found nobody's work there, or what she overruled.
  claim before io.save(_, _, _) {
    last Files.subtitles_conflict returned found and (found is none or found == overruled)
  }

  conflict = @subtitles_conflict()
  if conflict is some(found) and overruled != found { fail found }
  if conflict is not none or is_pipe_or_device(path) {
    io.save(path, text)
  } else {
    // A name such as /dev/fd/3 may lead to a plain file, but can only be written directly.
    @replace_own_subtitles(path, text) catch io.Error { reason: :invalid, .. } {
      io.save(path, text)
    }
  }

  @last_subtitles = Frozen.of(Text(text))
}

// Another session may be saving there at this moment, so this looks again as it replaces the file.
fn Files.replace_own_subtitles(self, path: Path, text: Str) {
  io.update(path, had => {
    claim if succeeds and had is some(bytes) {
      bytes.is_empty() or bytes == @first_subtitles.bytes or bytes == @last_subtitles.bytes
    }

    if had is some(bytes) and not @are_own_subtitles(bytes) {
      fail Conflict.new(path, :bytes(Frozen.of(copy bytes)))
    }

    copy text.bytes
  })
}

fn Files.are_own_subtitles(self, bytes: [u8]) -> Bool {
  bytes.is_empty() or bytes == @first_subtitles.bytes or bytes == @last_subtitles.bytes
}

// A file that's larger than this, and than the session's own subtitles, may be a whole film.
const most_bytes_to_read = 16 << 20

// Returns what saving the subtitles would destroy, if anything.
fn Files.subtitles_conflict(self) -> Conflict? {
  path = try @subtitles
  stat = try io.stat(path)
  if stat.kind is :folder or is_pipe_or_device(path) { return none }
  limit = max(most_bytes_to_read, max(@first_subtitles.size, @last_subtitles.size))
  bytes = io.read(path, limit) catch io.Error { reason: :too_large | :denied, .. } {
    return if stat.size == 0 { none } else { Conflict.new(path, :unread(stat)) }
  }

  if @are_own_subtitles(bytes) { none } else { Conflict.new(path, :bytes(Frozen.of(bytes))) }
}

// Keeps a list that couldn't be saved in a new file in the working folder, and returns its name.
pub fn save_spare(list: Str) -> Text {
  // It replaces nothing.
  claim never uses files except [io.save_new]

  var number = 1
  loop {
    name = "rescued-list-{number}.csv"
    io.save_new("./{name}", list) catch io.Error { reason: :exists, .. } {
      number += 1
      continue
    }

    return name
  }
}
