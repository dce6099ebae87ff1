// One race and its rules. There's no clock here: the caller gives each time, counted from the gun.
import ./rhythm { Stride }
import ./rivals { Field, Pace }
import ./sight
import ./track { Judge }

// One keystroke. `at` is how many steps the walker had taken, and so which character was due.
pub data Footfall { key: Char, time: Duration, at: Size, stride: Stride }

// `footfall` is the position in the race's record of the burst that the judge saw.
pub data Warning { judge: Judge, footfall: Size }

pub type Status = walking | finished | disqualified

pub const warnings_to_disqualify = 3

pub type Race {
  pub readonly passage: List<Char>,
  pub readonly field: Field,
  pub readonly steps: Size = 0,
  pub readonly footfalls: List<Footfall> = [],
  pub readonly warnings: List<Warning> = [],
}
  claim @steps <= @passage.size and @field.distance == @passage.size
  // Every warning has a recorded burst behind it, of which that judge had a clear view.
  claim every warning in @warnings {
    warning.footfall < @footfalls.size
      and is_seen_running(@field, @footfalls[warning.footfall], warning.judge)
  }
  // No two warnings are from the same judge.
  claim every i in 0..@warnings.size {
    every j in 0..i { @warnings[i].judge != @warnings[j].judge }
  }

pub fn Race.new(passage: Str, pace: Pace) -> Race {
  characters = passage.char_list()
  Race { field: Field { pace, distance: characters.size }, passage: characters }
}

// A third warning on the very last key still disqualifies.
pub fn Race.status(self) -> Status {
  claim (result == :disqualified) == (@warnings.size >= 3)
  claim (result == :finished) == (@warnings.size < 3 and @steps == @passage.size)

  if @warnings.size >= warnings_to_disqualify { return :disqualified }
  if @steps == @passage.size { :finished } else { :walking }
}

pub fn Race.is_warned_by(self, judge: Judge) -> Bool {
  @warnings.any(warning => warning.judge == judge)
}

// Whether the latest key was a wrong one.
pub fn Race.has_stumbled(self) -> Bool { @footfalls.last()?.at == some(@steps) }

// The time of the latest footfall, or of the gun if there's been none.
pub fn Race.last_time(self) -> Duration { @footfalls.last()?.time else 0s }

// A footfall is judged where the walker stood as the key was struck, which is what the screen
// showed.
pub fn is_seen_running(field: Field, footfall: Footfall, judge: Judge) -> Bool {
  spec scene = field.scene(footfall.at, footfall.time)
  claim result
    == (footfall.stride.is_burst()
      and judge.viewpoint().faces(scene.walker)
      and every rival in scene.rivals {
        not sight.blocks(rival, judge.viewpoint().eye, scene.walker)
      })

  footfall.stride.is_burst() and judge.sight_of(field.scene(footfall.at, footfall.time)) == :clear
}

fn Race.recent_gaps(self) -> List<Duration> {
  @footfalls.last_items(rhythm.window).map(footfall => footfall.stride.gap)
}

// Records a keystroke and has it judged. A wrong key is a footfall too, but on the spot.
pub fn Race.strike(edit self, key: Char, time: Duration) {
  spec counts = time >= 0s and (old self).status() == :walking

  // Nothing counts before the gun or after the end.
  claim if not counts { identical(self, old self) }

  // Only the right character moves the walker, and it always does.
  claim @passage == old @passage and @field == old @field
  claim @steps == old @steps + if counts and key == @passage[old @steps] { 1 } else { 0 }

  // The keystroke is recorded as it happened, and no judge who sees it run lets it pass.
  claim if counts {
    @footfalls.last() is some(footfall)
      and @footfalls == old @footfalls + [footfall]
      and footfall.key == key
      and footfall.time == time
      and footfall.at == old @steps
      and footfall.stride.gap == time - (old self).last_time()
      and footfall.stride.is_burst()
        == rhythm.outruns(footfall.stride.gap, (old self).recent_gaps())
      and every judge in Judge.all {
        if is_seen_running(@field, footfall, judge) {
          any warning in @warnings { warning.judge == judge }
        }
      }
  }

  // A warning is never withdrawn.
  claim (old @warnings).is_prefix_of(@warnings)

  if time < 0s or @status() != :walking { return }

  stride = rhythm.measure(time - @last_time(), @recent_gaps())
  footfall = Footfall { key, time, at: @steps, stride }
  @footfalls.push(footfall)
  if key == @passage[@steps] { @steps += 1 }

  for judge in Judge.all {
    if is_seen_running(@field, footfall, judge) and not @is_warned_by(judge) {
      @warnings.push(Warning { judge, footfall: @footfalls.size - 1 })
    }
  }
}
