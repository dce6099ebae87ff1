# Notes

## Rules that must always hold
Each holds in all three leagues.

1. Only the right character moves me forward, and it always moves me exactly one step.
2. I'm warned only for a recorded burst, and only by a judge who had a clear line of sight to it.
3. I'm disqualified when three different judges have warned me, and never otherwise.
4. A steady rhythm is never called running, however fast it is, even with a late start and two slow
   gaps in any nine. More slow gaps than that may become the new rhythm. They're measured by the race
   clock, so one that Ctrl-Z interrupts has the time both before and after. Apart from that, I'm never
   called running because I stopped the clock, by Tab or Ctrl-Z, with a shell or without.
5. A rival between me and a judge hides me from that judge.
6. Once I've finished or been disqualified, no key changes my result.
7. The report names every word in which I broke stride, and no other.
8. How long I wait after the gun never changes which of my keys are bursts.
9. A key that's legal in one league is legal in every easier one.
10. Every record is a finish that I really made, on that passage and in that league. It's only ever
    replaced by a faster one, even if a game is killed while saving.
11. Two games that share a book never lose each other's records or counts.
12. A file that the game can't read as a book is never changed.
13. While Tab or Ctrl-Z has the clock stopped, nobody moves, and no time counts in my time or my words a
    minute. No key that I type while Ctrl-Z has it stopped is a footfall, gives up the race or ends a
    pause, then or later.
14. A race whose clock I stopped between the gun and my last key never sets a record.
15. A slow terminal or a screen that's behind never changes what my keys do, or when they count.

## Other rules
These are the ones that neither SPEC.md nor README.md gives.

**Keys**
- Keys before the gun are ignored. The rivals leave at the gun, and the wait for my first key counts in my
  time, my words a minute and my place.
- Every character is a footfall, so a wrong one can be a burst. Capitals and punctuation have to match.
  Backspace, other keys that aren't characters, and anything that the terminal marks as a paste aren't
  footfalls.
- Esc is a key of its own if nothing arrives in the next 50 ms. Otherwise it begins an arrow or an Alt
  key, and those aren't Esc or footfalls. Once the race is over, Esc goes to the lobby, and the result
  stands.
- Tab pauses only from the gun to the end of the race. Esc, Ctrl-C and Ctrl-Z still work in a pause, and
  only a character ends it.
- A second Ctrl-Z before the game is back is ignored like any key, so one `fg` is enough. With no shell, a
  key that comes just as the game goes on may be counted or ignored.
- SIGQUIT ends the game, except while Ctrl-Z has the clock stopped, when it may be a typed Ctrl-\.

**Judging**
- The leagues differ only in how fast a burst is. A sprint that's kept up becomes the new rhythm after five
  keys.
- A keystroke is judged where the walker stood as it was struck. A judge looks 45 degrees to either side,
  at most one faces me at a time, and each warns at the first burst that they see.
- A third warning on the last key disqualifies. A dead heat goes to the player. A disqualified player is
  listed last, with no time.
- Rivals aren't judged, and don't get in each other's way. They leave the track as they finish.
- After a finish or a disqualification, the rivals' pace becomes 95% of the player's, within 5 to 300.
  Only a finish moves on to the next passage, and giving up changes neither.

**Screens**
- On the race's chart, a key on the beat fills one row, and the league's fastest legal key fills two.
- A burst is announced for two seconds of the race clock, or until the next. Only another warning
  replaces a warning.
- The race offers Tab only while it would pause. "PAUSED: type to go on" takes the place of the line that
  says who's watching.
- In a window of under 70 columns, the race doesn't mention Tab. Under 72, it has no chart, and the
  report's results take the passage's place. In a short window, the report cuts the passage to keep the
  results and the words.
- A screen that's behind catches up. If the terminal falls far behind, frames are skipped until it does.
- A rushed space or punctuation mark is reported with the word before it, and a rushed wrong key with
  the word that was due. A word that two judges warn is listed once for each, and one in which a judge saw
  a burst is never listed as hidden or unwatched.
- The race's clock shows tenths of a second. The report and the book show hundredths, cut and not rounded.
- The report gives every reason that a finish set no record, with one "paused" for Tab, Ctrl-Z or both.

**The book**
- Records are compared by their hundredths, and a tie leaves the old one. A record belongs to the
  passage's exact text, so a passage that's reworded starts with none.
- A word counts once for each finish or disqualification in which it tempted me, in lower case.
- A save includes the league, passage and pace that the lobby will offer next. Starting the game, changing
  my choice in the lobby, or giving up never changes a book.
- A game reads the book when it starts and when a race ends, and sees another game's results then. The
  lobby says from the start if the book can't be read or saved.
- A save gives up if another game holds the file for three seconds. A result that can't be saved isn't
  kept for later, and the next race tries the file again. If the book can't even be read, the report
  makes no comparison with a record.
- An empty file is a new book, and one that has been edited by hand counts as damaged. The folder for
  `--book` has to exist.
