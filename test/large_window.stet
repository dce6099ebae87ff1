// Types steadily at the built program, PROGRAM, in a window so large that working out a frame takes
// longer than the gap between two keys.
import tasks
import ./real_game { Game, program }

// This is 480 by 135 at 15 ms, scaled up so that a busy machine can't make a step look rushed.
const columns = 1600
const rows = 450
const gap = 120ms

const time_limit = 2m

fn type_steadily(game: Game, text: Str) {
  for key in text.bytes {
    game.press([key])
    _ = tasks.sleep(gap)
  }
}

fn main() {
  game = real_game.start("{program()} --league olympic --book book", columns, rows)
  _ = game.read_until("The Warm-Up", time_limit)
  game.press("\r")
  _ = game.read_until("WALK!", time_limit)

  // Keys that were timed in bunches would make an earlier burst, or a rhythm that hides this one.
  (output, _) = tasks.all(
    () => game.read_until(`Ran "ground"`, time_limit),
    () => {
      type_steadily(game, "Keep one foot on the ")
      game.press("gr")
    },
  )
  if output.utf8_lossy().count(`Ran "`) != 1 { panic("steady keys were called running") }
  _ = take game
}
