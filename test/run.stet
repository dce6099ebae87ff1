// Races the built program, PROGRAM, over its longest passage, in real time on a terminal of its
// own.
import tasks
import /src/passages
import ./real_game { program }

// Slow enough that a busy machine's delays can't double it, which would make a step look rushed.
const gap = 120ms

fn main() {
  var game = real_game.start("{program()} --league olympic --book book")
  game.wait_for("The Warm-Up")

  // The slowest rivals, who'll be too far behind to give cover, and the last passage.
  game.press("\x1b[D".repeat(8))
  game.press("\x1b[A\r")
  game.wait_for("WALK!")

  // Steady, but for the last word, which is sent all at once in front of the judge at the finish.
  text = passages.all[passages.all.size - 1].text
  steady = text.strip_suffix("it.") else panic("the passage has a new ending")
  for at, key in steady.bytes {
    game.press([key])
    game.wait_for(" {text.size - at - 1} to go")
    _ = tasks.sleep(gap)
  }

  game.press("it.")
  game.wait_for("YOU WON")
  game.wait_for("You set a first record")
  game.press("\x1b[F")
  game.wait_for("WARNED by judge 5")
  game.wait_for("│ it 2 ")
  game.press("\rr")
  game.wait_for("│ it 1 race ")

  // The next race is paused, goes on, and is given up.
  game.press("\r\r")
  game.wait_for("Tab pause Esc give up")
  game.press("\t")
  game.wait_for("PAUSED: type to go on")
  game.press("K")
  game.wait_for(" 163 to go")
  game.wait_for("Tab pause Esc give up")
  game.press("\x1b")
  game.wait_for("The Warm-Up")
  game.press("q")
  if game.wait_for_end(10s) is not :exited(0) { panic("it didn't end cleanly") }
}
