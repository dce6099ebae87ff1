# Notes

## Rules that must always hold
Each holds in all three leagues.

1. Only the right character moves me forward, and it always moves me exactly one step.
2. I'm warned only for a recorded burst, and only by a judge who had a clear line of sight to it.
3. I'm disqualified when three different judges have warned me, and never otherwise.
4. A steady rhythm is never called running, however fast it is, even with a late start and two slow
   gaps in any nine. More slow gaps than that may become the new rhythm. They're measured by the race
   clock, so one that Ctrl-Z interrupts has the time both before and after. Apart from that, I'm never
   called running because I stopped the clock, by Tab or Ctrl-Z, with a shell or without.
5. A rival between me and a judge hides me from that judge.
6. Once I've finished or been disqualified, no key changes my result.
7. The report names every word in which I broke stride, and no other.
8. How long I wait after the gun never changes which of my keys are bursts.
9. A key that's legal in one league is legal in every easier one.
10. Every record is a finish that I really made, on that passage and in that league. It's only ever
    replaced by a faster one, even if a game is killed while saving.
11. Two games that share a book never lose each other's records or counts.
12. A file that the game can't read as a book is never changed.
13. Time spent paused never counts in my time or my words a minute, and no rival moves during it.
    From Ctrl-Z until I'm back, no time counts and nobody moves.
14. A race in which I paused, or that stood still after the gun, never sets a record.
15. A slow terminal or a screen that's behind never changes what my keys do.
16. No key that I type while Ctrl-Z has the clock stopped is a footfall, gives up the race or ends a
    pause, then or later.

## Other rules
- The gun goes three seconds after Enter, and keys before it are ignored.
- "Much faster" is more than four times as fast in Club, three times in County and twice in Olympic,
  as the median of the last nine gaps between keystrokes. Nothing else in the judging differs.
- On the race's chart, a key on the beat fills one row, and the league's fastest legal key fills two.
- After a finish in Club or County, the report says what the next league's judges would have made of
  the same keys against the same rivals.
- The wait after the gun isn't one of those gaps. It counts in the time, the words a minute and the
  place, and the rivals leave at the gun.
- The rhythm takes five gaps to set, so the first six keystrokes can't be bursts. A sprint that's kept
  up becomes the new rhythm after five keys.
- Every keystroke is a footfall, so a wrong key can be a burst, and helps to set the rhythm.
- A race has no top speed.
- Ctrl-Z stops the clock and the rivals when I press it, however late the shell appears. Until the game
  is resumed it ignores every key, even Esc, Ctrl-C and another Ctrl-Z, so one `fg` brings me back. Keys
  that the shell left unread are ignored too. A race that Tab paused stays paused.
- Where the game can't be suspended, Ctrl-Z stops the clock for about a second, and the game then goes on
  by itself. It ignores every key of that second, except that Ctrl-C may quit. A key that comes just as
  it goes on may be counted or ignored.
- SIGQUIT ends the game, but not while Ctrl-Z has the clock stopped, when it may be a typed Ctrl-\.
- Tab pauses from the gun to the end of the race, and the screen offers it only while it would. The next
  character ends the pause, as a footfall at the time where the clock stopped. Esc, Ctrl-C and Ctrl-Z
  still work in a pause, and nothing else does.
- After any pause, by Tab, Ctrl-Z or both, my next key is a burst only if it's too fast with all the time
  away counted. That time stays off the clock, and out of the rhythm that later keys are held to.
- "PAUSED: type to go on" takes the place of the line that says who's watching. In a window of under 70
  columns, the race doesn't mention Tab, to leave room for the clock.
- Keys are timed as they arrive, in a window of any size. If they come faster than the game can draw
  them, the screen falls behind, and catches up.
- Esc is a key of its own if nothing arrives in the next 50 ms. Otherwise it begins an arrow or an Alt
  key, and those aren't Esc or footfalls.
- Capitals and punctuation have to match. Backspace, other keys that aren't characters, and anything
  that the terminal marks as a paste aren't footfalls.
- A keystroke is judged where the walker stood as it was struck.
- A burst is announced for two seconds of the race clock, or until the next. Only another warning
  replaces a warning.
- A third warning on the last key disqualifies. A dead heat goes to the player.
- Rivals aren't judged, and don't get in each other's way. They leave the track as they finish.
- A rushed space or punctuation mark is reported with the word before it, and a rushed wrong key with
  the word that was due. A word that two judges warn is listed once for each.
- In a short window, the report cuts the passage to keep the results and the words. In one of under
  72 columns, the results take the passage's place, to make room for the verdicts.
- After a finish or a disqualification, the rivals' pace becomes 95% of the player's, within 5 to 300.
  A finish also moves on to the next passage. Giving up changes neither. Once the race is over, Esc
  goes to the lobby, and the result stands.
- A terminal that's slow to take the screen doesn't change when a key counts. If it falls far behind,
  frames are skipped until it catches up.
- The report and the book show hundredths of a second, cut and not rounded, and records are compared
  by those. A tie leaves the old record. The race's own clock shows tenths.
- A finish sets no record if I pressed Tab or Ctrl-Z between the gun and my last key, if more than one
  keystroke in ten was wrong, or if the report shows over 300 words a minute. The report gives every
  reason that applies, with one "paused" for either key or both. Ctrl-Z counts even where the game can't
  be suspended.
- A record belongs to the passage's exact text, so a passage that's reworded starts with none.
- A word counts once for each finish or disqualification in which it tempted me, in lower case.
- The book is saved as a race ends, with the league, passage and pace that the lobby will offer next.
  Giving up, or changing my choice in the lobby, saves nothing.
- A game reads the book when it starts and when a race ends, and sees another game's results then.
- A result that can't be saved isn't kept for later, and the next race tries the file again. If the
  book can't even be read, the report makes no comparison with a record.
- The lobby says from the start if the book can't be read or saved, and starting the game never changes
  a book. A full disk shows only once a save has failed. So, outside Linux, may another user's book in a
  folder such as /tmp, where only its owner may replace it.
- A save gives up if another game holds the file for three seconds.
- A book that has been edited by hand counts as damaged. The folder for `--book` has to exist.
