// The keyboard parses keys as they arrive, and `ui.run` parses them again, at its own pace. This
// writes each key out for that second parser.
import extra/tui

// `ui.run` offers a key only to what the view last listened for, and the report may have come due
// since. This says that the window has the focus, which does nothing but run the view. Characters
// go without it, since they have to be quick, and none does anything in the report.
const nudge = "\x1b[I"

// Adds what `ui.run` should get for an event, which the terminal sent as `sent`.
pub fn add(edit bytes: List<u8>, event: tui.Event, sent: [u8]) {
  if event is not :key(:char(_), :plain) | :paste(_) | :unknown(_) { bytes.extend(nudge) }
  bytes.extend(unmistakable(event, sent))
}

// Bytes that mean this key whatever follows them, and however soon.
fn unmistakable(event: tui.Event, sent: [u8]) -> [u8] {
  match event {
    :key(:escape, :plain) => "\x1b[27u".bytes  // as kitty's keyboard protocol spells it

    // The game has no use for these, and some look like the start of a longer key.
    :key(:char(_), :alt) | :unknown(_) | :paste(_) => []
    else => sent
  }
}
