import file_details
import sim
import system { FakeDisk }
import tasks
import ./typist { Script, book_of }

with Fs, Disk, FileInfo, FileControl = FakeDisk.new()

const choice = Choice { league: :county, passage: 1, pace: 57 }

// It rushes "the" once.
fn finish(gap: Duration, passage: Size = 0) -> Script {
  Script { passage, gap, odd_gaps: [(if passage == 0 { 19 } else { 47 }, 10ms)] }
}

fn good_file() -> List<u8> {
  encode(Saved { book: book_of([finish(200ms)]), next: choice })
}

test "a missing or empty file is a new book" {
  if each(false, true) { Fs.files["book"] = [] }
  expect read("book") == Saved { book: Book.new(), next: none }
  expect enter("book", finish(200ms).race(), choice)
    == Entered { book: book_of([finish(200ms)]), comparison: :first }
  expect read("book") == Saved { book: book_of([finish(200ms)]), next: choice }
}

test "a book that's cut short, added to or damaged in any bit isn't read" {
  good = good_file()
  expect decode(good + [0]) is none
  for at in 0..good.size {
    if at > 0 { expect decode(good[..at]) is none }
    for bit in 0..8 {
      var damaged = copy good
      damaged[at] ^= 1 << bit
      expect decode(damaged) is none
    }
  }
}

test "a file that isn't a book is left as it is" (contents: List<u8>) {
  Fs.files["book"] = contents + [0]
  expect read("book") fails NotABook {}
  expect enter("book", finish(200ms).race(), choice) fails NotABook {}
  expect Fs.files["book"] == contents + [0]
}

test "a pipe isn't read" {
  file_details.make_pipe("book", 0o600)
  expect read("book") fails io.Error { reason: :not_file, .. }
}

test "games that save at the same time lose nothing" {
  scripts = [finish(190ms), finish(200ms), finish(200ms, 1)]
  sim.set_max_delay(10ms)
  simulate(only: [], () => _ = tasks.map(scripts, script => enter("book", script.race(), choice)))
  expect read("book").book == book_of(scripts) and book_of(scripts).weak_words() == [("the", 3)]
}

test "a power cut during a save leaves the old book or the new" {
  io.save("book", good_file())
  Disk.power_loss_after = each(0..12)
  is_saved = {
    _ = enter("book", finish(190ms).race(), choice)
    true
  } catch _ {
    false
  }

  Disk.restart(each(0..10))

  found = read("book").book
  expect found == book_of([finish(200ms), finish(190ms)])
    or (not is_saved and found == book_of([finish(200ms)]))
}
