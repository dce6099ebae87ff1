// Presses Ctrl-Z at the built program, PROGRAM, which is its terminal's own command and so can't be
// suspended. Only a real terminal shows what becomes of each key in the second that follows.
import tasks
import /src/passages
import ./real_game { Game, program }

const ctrl_c = 3
const leave_screen = "\x1b[?1049l"

// Types the keys in the second after Ctrl-Z. A race that's paused shows whether any of them counts,
// since a character would end the pause, and Esc the race.
fn stays_paused(edit game: Game, keys: [u8]) -> Bool {
  game.press("\t")
  game.wait_for("PAUSED")
  game.press("\x1a")
  _ = game.screen.push(game.read_until(leave_screen, 20s))

  _ = tasks.sleep(200ms)
  game.press(keys)
  game.wait_for("PAUSED")
  game.watch(300ms)
  game.screen_text().contains("PAUSED")
}

// Each byte begins a line, which is where Ctrl-D means most, and a letter is left over at the end.
fn every_key() -> List<u8> {
  var keys = List<u8>()
  for byte in 0..256 {
    if byte != ctrl_c { keys.extend([u8(byte), 'x', '\r']) }
  }

  keys.push('x')
  keys
}

fn main() {
  var game = real_game.start("{program()} --book book")
  game.wait_for("The Warm-Up")
  game.press("\r")
  game.wait_for("Tab pause")

  // Each round ends with a right key, which a game that had gone deaf would miss.
  text = passages.all[0].text
  rounds = ["x", "\x1b", "\x04x", "\x1b[200~x", "x".repeat(4000)].map(keys => copy keys.bytes)
  for at, keys in rounds + [every_key()] {
    Log.line("round {at + 1}")
    if not stays_paused(edit game, keys) { panic("the keys did something: {game.screen_text()}") }
    game.press([text[at]])
    game.wait_for(" {text.size - at - 1} to go")
  }

  _ = take game
}
