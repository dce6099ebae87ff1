// The file that holds the book.
import bytes { Bytes }
import crc
import file_details
import io
import unix { FileControl, FileInfo }
import ./book { Book, adds_only, keeps_records }
import ./league { League }
import ./passages
import ./race { Race }
import ./rivals { Pace }

// What the lobby offers.
pub data Choice { league: League, passage: passages.Number, pace: Pace }

pub data Saved { book: Book, next: Choice? }
pub Saved is Bytes { is_saved = true }

fn Saved.new() -> Saved { Saved { book: Book.new(), next: none } }

// Without the checksum, one damaged byte could read as a time that nobody made.
data Sealed { checksum: u32, saved: List<u8> }
Sealed is Bytes { is_saved = true }

pub data NotABook {}

// A full book takes a few kilobytes. This saves reading all of some huge file that isn't one.
const max_bytes = 1 << 20

// Another game holds the file only while it saves. The screen is frozen during this wait.
const max_wait = 3s

fn encode(saved: Saved) -> List<u8> {
  claim decode(result) == some(saved)

  contents = bytes.encode(saved)
  bytes.encode(Sealed { checksum: crc.crc32(0, contents), saved: contents })
}

fn decode(contents: [u8]) -> Saved? {
  if contents.is_empty() { return Saved.new() }

  sealed = try bytes.try_decode<Sealed>(contents)
  if sealed.checksum != crc.crc32(0, sealed.saved) { return none }
  bytes.try_decode<Saved>(sealed.saved)
}

// What a file with these contents holds once the race is in it.
fn with_race(contents: [u8], race: Race, next: Choice) -> List<u8> {
  claim fails == (decode(contents) is none)
  claim if succeeds {
    if decode(result) returns found {
      decode(contents) is some(before)
        and found is some(after)
        and keeps_records(before.book, after.book)
        and adds_only(race, before.book, after.book)
    }
  }

  var saved = decode(contents) else fail NotABook {}
  saved.book.enter(race)
  saved.next = next
  encode(saved)
}

pub fn read(file: Path) -> Saved {
  // Reading a pipe could wait forever.
  opened = file_details.open_regular_file(file) catch io.Error { reason: :missing, .. } {
    return Saved.new()
  }

  decode(opened.read_all(max_bytes)) else fail NotABook {}
}

// Whether the folder won't let this user replace the file, as /tmp won't if it's someone else's.
// That depends on their privileges too, so the system is asked, by an rmdir. That can't remove a
// file, and Linux tests the right to remove the name before it sees that it isn't a folder.
fn is_pinned(file: Path) -> Bool {
  target = file_details.resolve_link(file)
  target.name() is some(name)
    and FileInfo.open_parent(target, :manage) is :ok(folder)
    and FileControl.remove_folder_in(folder, name.bytes) is :failed(:denied)
}

data Untouched {}

// Whether a save looks likely to work. It goes as far as taking its turn, and changes nothing.
pub fn is_writable(file: Path) -> Bool {
  {
    if io.exists(file) {
      _ = io.open_to_write(file, create: false)
      if is_pinned(file) { return false }
    }

    io.update(file, max_bytes, max_wait, _ => fail Untouched {})
  } catch e {
    return e is Untouched(_)
  }

  true
}

// Saves a race in the book as the file has it now, and returns that book, without the race. Games
// take turns here, and the file is replaced whole or not at all.
pub fn enter(file: Path, race: Race, next: Choice) -> Book {
  var found = List<u8>()
  io.update(file, max_bytes, max_wait, contents => {
    found = copy (contents else [])
    with_race(found, race, next)
  })

  (decode(found) else panic("only a book is updated")).book
}
