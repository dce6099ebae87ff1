// The file that holds the book.
import bytes { Bytes }
import crc
import file_details
import io
import unix { FileControl, FileInfo }
import ./book { Book, adds_only, keeps_records }
import ./league { League }
import ./passages
import ./race { Race }
import ./record { Comparison }
import ./rivals { Pace }

// What the lobby offers.
pub data Choice { league: League, passage: passages.Number, pace: Pace }

pub data Saved { book: Book, next: Choice? }
pub Saved is Bytes { is_saved = true }

fn Saved.new() -> Saved { Saved { book: Book.new(), next: none } }

// Without the checksum, one damaged byte could read as a time that nobody made.
data Sealed { checksum: u32, saved: List<u8> }
Sealed is Bytes { is_saved = true }

pub data NotABook {}

// A full book takes a few kilobytes. This saves reading all of some huge file that isn't one.
const max_bytes = 1 << 20

// Another game holds the file only while it saves. The screen is frozen during this wait.
const max_wait = 3s

fn encode(saved: Saved) -> List<u8> {
  claim decode(result) == some(saved)

  contents = bytes.encode(saved)
  bytes.encode(Sealed { checksum: crc.crc32(0, contents), saved: contents })
}

fn decode(contents: [u8]) -> Saved? {
  if contents.is_empty() { return Saved.new() }

  sealed = try bytes.try_decode<Sealed>(contents)
  if sealed.checksum != crc.crc32(0, sealed.saved) { return none }
  bytes.try_decode<Saved>(sealed.saved)
}

// The book with a race in it, and how that race compared with the record that stood before.
pub data Entered { book: Book, comparison: Comparison? }

// Enters a race in the book that a file with these contents holds. It returns the file's new
// contents too.
fn with_race(contents: [u8], race: Race, next: Choice) -> (Entered, List<u8>) {
  claim fails == (decode(contents) is none)
  claim if succeeds {
    if decode(result.1) returns found {
      decode(contents) is some(before)
        and found is some(after)
        and keeps_records(before.book, after.book)
        and adds_only(race, before.book, after.book)
    }
  }

  var saved = decode(contents) else fail NotABook {}
  comparison = saved.book.compare(race)
  saved.book.enter(race)
  saved.next = next
  (Entered { book: saved.book, comparison }, encode(saved))
}

pub fn read(file: Path) -> Saved {
  // Reading a pipe could wait forever.
  opened = file_details.open_regular_file(file) catch io.Error { reason: :missing, .. } {
    return Saved.new()
  }

  decode(opened.read_all(max_bytes)) else fail NotABook {}
}

// Whether the folder won't let this user replace the file, as /tmp won't if it's someone else's.
// That depends on their privileges too, so the system is asked, by an rmdir. That can't remove a
// file, and Linux tests the right to remove the name before it sees that it isn't a folder.
fn is_pinned(file: Path) -> Bool {
  target = file_details.resolve_link(file)
  target.name() is some(name)
    and FileInfo.open_parent(target, :manage) is :ok(folder)
    and FileControl.remove_folder_in(folder, name.bytes) is :failed(:denied)
}

data Rehearsed {}

// Goes through a save as far as taking its turn, and fails where that would. Whatever a closure
// returns, `io.update` would create a missing file, so this one backs out by failing.
fn rehearse_save(file: Path) {
  io.update(file, max_bytes, max_wait, _ => fail Rehearsed {}) catch Rehearsed(_) {}
}

// Whether a save looks likely to work. It changes nothing.
pub fn is_writable(file: Path) -> Bool {
  {
    if io.exists(file) {
      _ = io.open_to_write(file, create: false)
      if is_pinned(file) { return false }
    }

    rehearse_save(file)
    true
  } catch _ {
    false
  }
}

// Saves a race in the book as the file has it now. Games take turns here, and the file is replaced
// whole or not at all.
pub fn enter(file: Path, race: Race, next: Choice) -> Entered {
  var saved: Entered? = none
  io.update(file, max_bytes, max_wait, contents => {
    (entered, new_contents) = with_race(contents else [], race, next)
    saved = entered
    new_contents
  })

  saved else panic("an update that succeeds has called its closure")
}
