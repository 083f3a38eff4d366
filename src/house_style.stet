// What good captions look like. The figures are those that broadcasters commonly ask for.
import ./timecode { Millis, Rate }

pub type Positive = Int where it >= 1

// What the captioner chooses. `reading_speed` is in characters a second, counting spaces. With
// `names_speakers`, labels take the place of dashes.
pub data HouseStyle {
  rate: Rate = Rate { nominal: 25 },
  line_width: Positive = 37,
  reading_speed: Positive = 17,
  names_speakers: Bool = false,
}

pub const max_lines = 2
pub const shortest_card: Millis = 800
pub const longest_card: Millis = 7000

// How long a card stays after its last word.
pub const linger: Millis = 500

// The blank frames that let a viewer notice that one card has replaced another.
pub const gap_frames = 2

// Two changes on the screen that are closer than this look like a flicker.
pub const flicker: Millis = 500

// How far into its first word a card may come, or before the end of its last it may go, to meet a
// cut.
pub const slack: Millis = 120

// How far from its first word's start the captioner may set a card's in.
pub const leeway: Millis = 1000

// How far balancing may move an in.
pub const balancing_reach: Millis = 300
