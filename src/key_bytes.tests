// Most of these begin, go on with or end a sequence.
const odd_bytes = "\x1b\x1b\x1b[[O]PM<;012Aux~é\x1a\r".bytes

test "what the game is given for a key is that key, with nothing more to wait for" (
  choices: List<u8>,
) {
  var first = tui.InputParser.new(4096), second = tui.InputParser.new(4096)
  first.push(choices.map(choice => odd_bytes[choice % odd_bytes.size]))
  first.flush()
  while first.next() is some(event) {
    bytes = unmistakable(event, first.last_bytes())
    if bytes.is_empty() { continue }
    second.push(bytes)
    expect second.next() == some(event)
    expect second.next() is none and second.next_timeout() is none
  }
}
