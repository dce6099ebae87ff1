# Reviews

## 2027-01-08, of e14c1cb
I played the built game on a pseudo-terminal, in real time, and under bash for Ctrl-Z.

- **Pauses:** before the first key, the last and every key; Ctrl-Z, `bg` and `fg`; control keys, bad
  UTF-8 and emoji in a pause; marked pastes of up to 20 MB, and ones that arrive in two parts.
- **The race:** Esc, Ctrl-C or Tab in one read with the last key, a near dead heat, and 30,000 wrong
  keys at once, which took 15 s.
- **The book:** four games finishing together, two of them through a link; files that were cut short,
  doubled, all zeros or replaced in mid-race; devices, links and odd home folders. No saved record was
  lost, and no other file was changed. I didn't try a full disk or a read-only file.
- **Windows:** every screen, resized from 1 by 1 to 300 by 100, and races at up to 1000 by 300.

I saw no panic, and no paused race set a record.

### Bugs, worst first
**1. A visit to the shell during a Tab pause can disqualify a steady typist.**
- Input: `--league olympic --pace 5`, The Warm-Up, with a key every 800 ms. After keys 19, 50 and 100,
  press Tab 50 ms later and Ctrl-Z 100 ms after that. Run `fg` 10 s later, and type the next key 150 ms
  after that.
- Right answer: no burst and no warning. README.md and NOTES.md say that the key which ends a pause is
  a burst only if it's too fast with the pause counted, and each pause lasted over 10 s. Rule 4 says
  the same. With the same pauses and no Ctrl-Z, the race is clean.
- What it did: "DISQUALIFIED by judges 1, 2, 3", with "the", "somewhere" and "and" as rushed words. The
  first photo says "a step of 50 ms, against your rhythm of 800 ms".
- It takes a slow rhythm, and quick hands on both sides of the visit.

**2. When the screen is behind, Esc and the key after it are both lost.**
- Input: a window of 1000 by 300, `--pace 5`. Type the first 150 keys of The Warm-Up, 60 ms apart. Press
  Esc, and a whole second later press q.
- Right answer: Esc gives up, and q quits from the lobby, however late that's shown. NOTES.md says that
  keys are timed as they arrive in a window of any size, and that the screen catches up.
- What it did: 15 s later the race was still on, with "14 to go" and the clock running, in three tries
  out of three. It didn't happen at 120 ms a key, nor at 480 by 135 with 15 ms.

**3. The lobby says that results aren't being saved, when they are.**
- Input: `--book LINK`, where LINK is a symbolic link to a file that doesn't exist yet, in a folder that
  does. Finish a race.
- Right answer: no warning, since the book can be written. NOTES.md has it for one that can't.
- What it did: the lobby said "Results aren't being saved". Then the report said "You set a first
  record", and the book was saved at the link's target.

### For the owner to decide
I saw each of these. Most are gaps that README.md or NOTES.md already names.

- **Should time in the shell count toward the next key's gap, with no Tab?** It doesn't. At 800 ms a key
  in Olympic, Ctrl-Z 100 ms after key 18 and a key 150 ms after `fg` earned a warning, though 5 s had
  passed. The ticket says to leave Ctrl-Z as it is, but rule 4 says that pauses are safe.
- **Should a paused race set the next rivals' pace?** Tab straight after every key wins Olympic in
  0:00.00, at 232,597 words a minute. It sets no record, but the next rivals walk at 300.
- **Is the same time to a hundredth a dead heat?** It isn't, though it's a tie for a record. Against
  rivals at 60, a finish at 32.478 s shows "3rd Chen 0:32.47" and "4th You 0:32.47".
- **May the usual book be a link to another folder?** It's then neither read nor saved, and the game
  says only "Results aren't being saved". A linked folder works, and so does a link given to `--book`.
- **May closing the window lose a finish?** At 1000 by 300 and 45 ms a key, a hangup half a second after
  the last key saved nothing.
- **May a laggy connection disqualify?** It does, with no sign of why: at 120 ms a key, with every third
  key held up until the fourth, Club gave 23 rushed keys and three warnings.
- **May padding or a macro set a record?** Both do. Five quick wrong keys near the start made a sprint
  past judge 1 clean, where it was warned without them. A script at 265 words a minute set a record.
- **Should the book scroll?** In a window of 70 columns the Olympic times are cut short, and at 64
  they're gone, with no key to reach them.

## 2027-01-08, of f344327
A second look at the same code, where the review above didn't go. I played the built game on a
pseudo-terminal, in real time, and didn't try its three bugs again.

- **Terminals:** slow and stalled ones, with and without Ctrl-Z; ones with 16 colors or none; a machine
  with one core, at up to 1000 by 300.
- **Input:** the mouse, Alt keys, function and control keys, and sequences that are cut short.
- **Jobs:** starting in the background, signals from outside, resizing or killing a suspended game, and
  Ctrl-Z in the countdown. A minute's pause and 300 restarts used no more memory.
- **The report:** scrolling 13 words by key and by mouse, with photos, and in smaller windows.
- **The book:** a read-only file or folder, an unreadable file, permissions that change in mid-race,
  another owner's file, odd names, and a write that fails part way. That last was a limit on file size,
  and not a really full disk.

I saw no panic, and no saved record was lost.

### Bugs, worst first
The first two need a terminal that's behind. I read its output at 5 KB a second, at 80 by 24, where a
race draws about 17 KB a second. Ctrl-Z then takes several seconds to reach the shell.

**1. A race that stops in the shell part way through can set a record.**
- Input: that slow terminal, a new book and `--pace 60`. Wait 15 s in the lobby, press Enter, and press
  Ctrl-Z 2.8 s later. The game doesn't stop, so from 0.2 s after the gun, type ten keys 200 ms apart.
  Once the shell appears, wait 10 s, run `fg`, and type the rest.
- Right answer: "No record: paused", by rule 14. The race stood still at ten steps, with the clock
  stopped. Or else the game stops in the countdown, and those keys aren't steps, as on a fast terminal.
- What it did: it came back at 0:02.1 with 154 to go. The report said "You set a first record", and the
  book has 0:32.87. It did so in four tries out of four, one with a terminal that stalled and recovered.

**2. Any key that follows a slow Ctrl-Z puts the wait on the clock.**
- Input: that slow terminal and `--pace 60`, with a key every 200 ms. Press Ctrl-Z 200 ms after key 50.
  Nothing seems to happen, so 3 s later press it again, or press an arrow. Run `fg`, and finish.
- Right answer: the clock and the rivals stop at the first Ctrl-Z, by rule 13. NOTES.md also says that a
  slow terminal doesn't change when a key counts. Without the second key, the race comes back at 0:10.3
  in 4th place, and ends 4th in 0:33.06.
- What it did: it came back at 0:13.3 in 7th place, and ended 6th in 0:36.05. After a second Ctrl-Z, it
  also took two `fg`s. Typing `fg` and Enter in place of that key added two wrong keys and a warning.

**3. The lobby gives no warning of a book that can't be saved, in a folder such as /tmp.**
- Input: `--book` names a book that another user owns, with mode 666, in a folder of theirs with mode
  1777. I played without the privileges that override file modes. Beat the record.
- Right answer: "Results aren't being saved" in the lobby, or else a save that works. NOTES.md says that
  the lobby tells from the start if the book can't be written, and excepts only a full disk.
- What it did: the lobby had no warning. The report said "That would beat the record by 3.26 s" and
  "Results aren't being saved", and the result was lost. On quitting, the game printed
  "Disk.publish failed: denied (said once an hour)".

### For the owner to decide
- **Should Ctrl-C work in a paste that never ends?** After a paste's opening mark with no closing one,
  letters, Tab, Esc and Ctrl-C all do nothing, while the clock runs on. That was still so after 25 s, and
  another paste ended it. README.md says that Ctrl-C quits anywhere, but it takes a faulty terminal or
  connection.
- **Should a stop from outside count as a pause?** After `kill -TSTP` or `kill -STOP` and `fg`, the time
  away is on the clock, and the finish may set a record. It gives no advantage.
- **May a save part a book from its hard links?** It does, without a word, so the other name keeps the old
  records. A save also makes the player the owner of a book that was another user's.
