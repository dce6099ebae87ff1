# Notes

## Rules that must always hold
1. Only the right character moves me forward, and it always moves me exactly one step.
2. I'm warned only for a recorded burst, and only by a judge who had a clear line of sight to it.
3. I'm disqualified when three different judges have warned me, and never otherwise.
4. A steady rhythm is never called running, however fast it is, even with a late start and two pauses
   in any nine gaps. More pauses than that may become the new rhythm.
5. A rival between me and a judge hides me from that judge.
6. Once I've finished or been disqualified, no key changes my result.
7. The report names every word in which I broke stride, and no other.
8. How long I wait after the gun never changes which of my keys are bursts.

## Other rules
- The gun goes three seconds after Enter, and keys before it are ignored.
- "Much faster" is more than twice as fast as the median of the last nine gaps between keystrokes.
- The wait after the gun isn't one of those gaps. It counts in the time, the words a minute and the
  place, and the rivals leave at the gun.
- The rhythm takes five gaps to set, so the first six keystrokes can't be bursts. A sprint that's kept
  up becomes the new rhythm after five keys.
- Every keystroke is a footfall, so a wrong key can be a burst, and helps to set the rhythm.
- A race has no top speed.
- Ctrl-Z stops the clock and the rivals until the game is resumed.
- Keys are timed as they arrive, in a window of any size. If they come faster than the game can draw
  them, the screen falls behind, and catches up.
- Capitals and punctuation have to match. Backspace, other keys that aren't characters, and anything
  that the terminal marks as a paste aren't footfalls.
- A keystroke is judged where the walker stood as it was struck.
- A burst is announced for two seconds, or until the next. Only another warning replaces a warning.
- A third warning on the last key disqualifies. A dead heat goes to the player.
- Rivals aren't judged, and don't get in each other's way. They leave the track as they finish.
- A rushed space or punctuation mark is reported with the word before it, and a rushed wrong key with
  the word that was due. A word that two judges warn is listed once for each.
- In a short window, the report cuts the passage to keep the results and the words. In one of under
  72 columns, the results take the passage's place, to make room for the verdicts.
- After a finish or a disqualification, the rivals' pace becomes 95% of the player's, within 5 to 300.
  A finish also moves on to the next passage. Giving up changes neither. Once the race is over, Esc
  goes to the lobby, and the result stands.
- A terminal that's slow to take the screen doesn't change when a key counts. If it falls far behind,
  frames are skipped until it catches up.
- Nothing is saved between runs.
