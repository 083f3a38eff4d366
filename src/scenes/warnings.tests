// Which files a save warns her about, and that her own need no warning.
import io
import server/scenarios { becomes_true, read_file }
import ./captioner {
  leave, lose_terminal, message, open_editor, press, right, screen, type_keys, wait_out_warning,
}
import ./machine { locked_list, text_of, with_harbor, with_subtitles, with_words }

test "a session's own save isn't taken for someone else's" with scenarios {
  with_words(() => {
    program = open_editor()
    press(program, "w", "Saved 2 cards.")
    expect not screen(program).contains("unsaved")
    press(program, "l", "unsaved")
    leave(program, "wq")
    expect read_file("list.csv") == locked_list
  })
}

test "her own files are reopened and saved with one key, whatever the options" with scenarios {
  with_harbor(() => {
    rate = each("1", "25", "29.97", "1000")
    options =
      "--srt h.srt --fps {rate} {each("", "--width 12 --cps 5", "--cuts seconds.txt", "--names")}"
    scenarios.write_file("seconds.txt", "5.8\n10.96\n")
    leave(open_editor(options), "{each("", "l", "jj{right}\r")}wq")
    program = open_editor(options)
    expect message(program) == ""
    type_keys(program, "lw")
    expect message(program).starts_with("Saved ")
  })
}

test "her own subtitles are saved at once, until they're touched up by hand" with scenarios {
  with_harbor(() => {
    leave(open_editor(with_subtitles), "wq")
    (list, subtitles) = (text_of("list.csv"), text_of("h.srt"))
    program = open_editor(with_subtitles)
    expect message(program) == ""
    press(program, "jw", "Saved 13 cards.")
    expect text_of("list.csv") != list and text_of("h.srt") != subtitles

    touched_up = text_of("h.srt").replace("never", "Never")
    scenarios.write_file("h.srt", touched_up)
    type_keys(program, "uw")
    expect text_of("list.csv") == list and text_of("h.srt") == touched_up
    expect message(program).contains("Save again to overwrite h.srt.")
  })
}

test "a film that's named as the subtitles is only replaced past the warning" with scenarios {
  with_harbor(() => {
    film = List.filled_by(50_000, i => u8.wrap(i * 7))
    scenarios.write_file("film.mp4", film)
    program = open_editor("--cuts cuts.txt --srt film.mp4")
    for keys in ["w", "{right}w"] {
      type_keys(program, keys)
      wait_out_warning()
      expect scenarios.read_file_bytes("film.mp4") == film and read_file("list.csv") is not none
      expect message(program).contains("Save again to overwrite film.mp4.")
    }

    if each(true, false) {
      press(program, "w", "Saved 14 cards.")
      expect text_of("film.mp4").starts_with("1\n00:00:01,200 --> ")
    } else {
      lose_terminal(program)
      expect scenarios.read_file_bytes("film.mp4") == film
    }
  })
}

test "of two sessions that save at once, one is warned before it overwrites" with scenarios {
  with_words(() => {
    (first, second) = (open_editor(), open_editor())
    first.type_text("lw")
    second.type_text("jw")
    expect becomes_true(5s, () => [first, second].all(program => screen(program).contains("Save")))
    [warned] = [first, second].filter(program => screen(program).contains("Save again"))
      else panic("just one should be warned")
    expect (read_file("list.csv") == locked_list) == (warned == second)
    wait_out_warning()
    press(warned, "w", "Saved ")
    expect (read_file("list.csv") == locked_list) == (warned == first)
  })
}

test "of two sessions that save subtitles to one file at once, one is warned" with scenarios {
  with_words(() => {
    first = open_editor("--srt out.srt", list: "first.csv")
    second = open_editor("--srt out.srt", list: "second.csv")
    first.type_text("jw")
    type_keys(second, "{right}sw")
    [warned] = [first, second].filter(program => message(program).contains("overwrite out.srt"))
      else panic("just one should be warned")
    expect text_of("out.srt").contains("Is anyone") == (warned == second)
  })
}

const first_subtitles = """
  1
  00:00:01,000 --> 00:00:02,720
  Is anyone there?

  2
  00:00:05,000 --> 00:00:06,320
  Only me.


  """

test "one warning names a list that would lose a column, and the subtitles too" with scenarios {
  with_words(() => {
    list = "card,locked,text,note\n1,yes,Is anyone there?,check\n2,no,Only me.,\n"
    scenarios.write_file("list.csv", list)
    scenarios.write_file("out.srt", "touched up by hand")
    program = open_editor("--srt out.srt")
    press(program, "w", "Save again to overwrite list.csv and out.srt.")
    expect read_file("list.csv") == list and read_file("out.srt") == "touched up by hand"
    wait_out_warning()
    leave(program, "wq")
    expect read_file("list.csv") == locked_list and read_file("out.srt") == first_subtitles
  })
}

test "the longest messages and the card's flags all fit an 80 by 24 screen" with scenarios {
  with_words(() => {
    folder = "long-".repeat(40)
    io.make_folders("./{folder}")
    part = each("note ", "備考")
    names = List.filled_by(60, i => "\"{i}\n{part.repeat(i % 9)}\"")
    scenarios.write_file(
      "{folder}/list.csv",
      """
        card,in,locked,text,{names.join(",")}
        1,soon,yes,Is anyone there? Only{",x".repeat(60)}
        2,soon,no,me.
        """,
    )
    scenarios.write_file("{folder}/film.mp4", "a film")
    scenarios.write_file("cuts.txt", "10:00:00:00")
    program = open_editor(
      "--srt {folder}/film.mp4 --cuts cuts.txt --cps 1 --width 9",
      list: "{folder}/list.csv",
    )

    for (keys, ending) in [("", "The first is at 10:00:00:00."), ("qw", "long-/film.mp4.")] {
      press(program, keys, ending)
      shown = screen(program).words().list().join(" ")
      expect shown.contains("save would lose. 2 cards would change, 1 of them locked. The columns")
      expect shown.contains("more would go.") and shown.contains("Is anyone there?")
      expect ["hurried", "too wide", "two speakers", "strands a word"].all(
        flag => shown.contains(flag)
      )
    }

    expect screen(program).contains("/list.csv") and screen(program).contains("Esc goes back.")
  })
}

// What she, or someone else, may do to a session that has two outputs.
type Step =
  | edit_cards
  | save
  | list_is_changed
  | subtitles_are_changed
  | subtitles_are_emptied
  | first_subtitles_are_put_back

test "someone's file is replaced only by a save right after a warning that names it"
    with scenarios {
  set_time_limit(120s)
  steps = List.filled_by(4, _ => each(Step.all))
  with_words(() => {
    program = open_editor("--srt out.srt")
    type_keys(program, "j")

    // `theirs` has the files that hold someone's work, and `warned` those that she has just been
    // warned of, as they are now.
    var theirs = Map<Text, Text>(), warned = Set<Text>(), is_joined = true
    for index, step in steps {
      match step {
        :edit_cards => {
          type_keys(program, if is_joined { "u" } else { "y" })
          (is_joined, warned) = (not is_joined, Set())
        }
        :save => {
          type_keys(program, "w")
          if warned.has("list.csv") or not theirs.has("list.csv") {
            theirs.retain((file, _) => not warned.has(file))
            expect holds_her_cards("list.csv", is_joined)
            expect theirs.has("out.srt") or holds_her_cards("out.srt", is_joined)
          }

          warned = Set.of(theirs.keys())
          for file in ["list.csv", "out.srt"] {
            expect message(program).contains(file) == warned.has(file)
          }
        }
        :list_is_changed | :subtitles_are_changed => {
          file = if step is :list_is_changed { "list.csv" } else { "out.srt" }
          theirs[file] = "someone's work, version {index}"
          scenarios.write_file(file, theirs[file])
          _ = warned.swap_remove(file)
        }
        :subtitles_are_emptied | :first_subtitles_are_put_back => {
          text = if step is :subtitles_are_emptied { "" } else { first_subtitles }
          scenarios.write_file("out.srt", text)
          _ = theirs.swap_remove("out.srt")
        }
      }

      wait_out_warning()
      for file, work in theirs { expect read_file(file) == work }
    }

    lose_terminal(program)
    for file, work in theirs { expect read_file(file) == work }
    needs_spare = theirs.has("list.csv")
    expect holds_her_cards(if needs_spare { "rescued-list-1.csv" } else { "list.csv" }, is_joined)
    expect needs_spare or read_file("rescued-list-1.csv") is none
  })
}

// In a list and in subtitles alike, a line starts with 2 only if there's a second card.
fn holds_her_cards(path: Str, is_joined: Bool) -> Bool {
  text = text_of(path)
  text.contains("Only me.") and text.contains("\n2") != is_joined
}
