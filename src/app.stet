// The state of an editing session. This module knows nothing about the screen or files.
import ./transcript { Transcript }

// The state is copied for each key, so what's large is frozen.
pub type App { pub readonly transcript: Frozen<Transcript> }

pub fn App.new(take transcript: Transcript) -> App { App { transcript: Frozen.of(transcript) } }
