# Reviews

## 2027-01-08, of e14c1cb
I played the built game on a pseudo-terminal, in real time, and under bash for Ctrl-Z.

- **Pauses:** before the first key, the last and every key; Ctrl-Z, `bg` and `fg`; control keys, bad
  UTF-8 and emoji in a pause; marked pastes of up to 20 MB, and ones that arrive in two parts.
- **The race:** Esc, Ctrl-C or Tab in one read with the last key, a near dead heat, and 30,000 wrong
  keys at once, which took 15 s.
- **The book:** four games finishing together, two of them through a link; files that were cut short,
  doubled, all zeros or replaced in mid-race; devices, links and odd home folders. No saved record was
  lost, and no other file was changed. I didn't try a full disk or a read-only file.
- **Windows:** every screen, resized from 1 by 1 to 300 by 100, and races at up to 1000 by 300.

I saw no panic, and no paused race set a record.

### Bugs, worst first
**1. A visit to the shell during a Tab pause can disqualify a steady typist.**
- Input: `--league olympic --pace 5`, The Warm-Up, with a key every 800 ms. After keys 19, 50 and 100,
  press Tab 50 ms later and Ctrl-Z 100 ms after that. Run `fg` 10 s later, and type the next key 150 ms
  after that.
- Right answer: no burst and no warning. README.md and NOTES.md say that the key which ends a pause is
  a burst only if it's too fast with the pause counted, and each pause lasted over 10 s. Rule 4 says
  the same. With the same pauses and no Ctrl-Z, the race is clean.
- What it did: "DISQUALIFIED by judges 1, 2, 3", with "the", "somewhere" and "and" as rushed words. The
  first photo says "a step of 50 ms, against your rhythm of 800 ms".
- It takes a slow rhythm, and quick hands on both sides of the visit.

**2. When the screen is behind, Esc and the key after it are both lost.**
- Input: a window of 1000 by 300, `--pace 5`. Type the first 150 keys of The Warm-Up, 60 ms apart. Press
  Esc, and a whole second later press q.
- Right answer: Esc gives up, and q quits from the lobby, however late that's shown. NOTES.md says that
  keys are timed as they arrive in a window of any size, and that the screen catches up.
- What it did: 15 s later the race was still on, with "14 to go" and the clock running, in three tries
  out of three. It didn't happen at 120 ms a key, nor at 480 by 135 with 15 ms.

**3. The lobby says that results aren't being saved, when they are.**
- Input: `--book LINK`, where LINK is a symbolic link to a file that doesn't exist yet, in a folder that
  does. Finish a race.
- Right answer: no warning, since the book can be written. NOTES.md has it for one that can't.
- What it did: the lobby said "Results aren't being saved". Then the report said "You set a first
  record", and the book was saved at the link's target.

### For the owner to decide
I saw each of these. Most are gaps that README.md or NOTES.md already names.

- **Should time in the shell count toward the next key's gap, with no Tab?** It doesn't. At 800 ms a key
  in Olympic, Ctrl-Z 100 ms after key 18 and a key 150 ms after `fg` earned a warning, though 5 s had
  passed. The ticket says to leave Ctrl-Z as it is, but rule 4 says that pauses are safe.
- **Should a paused race set the next rivals' pace?** Tab straight after every key wins Olympic in
  0:00.00, at 232,597 words a minute. It sets no record, but the next rivals walk at 300.
- **Is the same time to a hundredth a dead heat?** It isn't, though it's a tie for a record. Against
  rivals at 60, a finish at 32.478 s shows "3rd Chen 0:32.47" and "4th You 0:32.47".
- **May the usual book be a link to another folder?** It's then neither read nor saved, and the game
  says only "Results aren't being saved". A linked folder works, and so does a link given to `--book`.
- **May closing the window lose a finish?** At 1000 by 300 and 45 ms a key, a hangup half a second after
  the last key saved nothing.
- **May a laggy connection disqualify?** It does, with no sign of why: at 120 ms a key, with every third
  key held up until the fourth, Club gave 23 rushed keys and three warnings.
- **May padding or a macro set a record?** Both do. Five quick wrong keys near the start made a sprint
  past judge 1 clean, where it was warned without them. A script at 265 words a minute set a record.
- **Should the book scroll?** In a window of 70 columns the Olympic times are cut short, and at 64
  they're gone, with no key to reach them.
