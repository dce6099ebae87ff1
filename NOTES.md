# Notes

## Open questions
- **How much is "much faster"?** I took it to be more than twice as fast as the median of your last
  nine keystrokes.
- **Can a wrong key count as running?** The spec makes each keystroke a footfall, so it can. Hitting
  two keys with one finger in front of a judge earns a warning.
- **Should wrong keys set the rhythm?** They do, and cost nothing. Striking two wrong keys together
  with each right one makes the rhythm so quick that no sprint is a burst. The alternative is to take
  the rhythm from right keys alone.
- **Is there a top speed?** There's none. A macro, or a paste that the terminal doesn't mark, is a
  steady rhythm and wins at once. The alternative is a shortest legal gap, which rule 4 now forbids.
- **May a race be paused?** Ctrl-Z stops the clock and the rivals until the game is resumed, so it's a
  free rest. The alternative is to count that time, or to treat it as giving up.
- **What about a laggy connection?** A terminal doesn't say when a key was struck, so keys are timed
  as they arrive. Keys that a network holds up and delivers together look like a burst.
- **When does pausing become a new rhythm?** Rule 4 doesn't say. Once most of the recent gaps are long,
  they're the rhythm, and going back to the old pace is a burst. That takes five slow keys in nine, or
  as few as three at the start of a race, where the wait after the gun counts as one. So the same
  keys can be clean after a prompt start, and warned after a late one. The alternative is to leave
  that wait out of the rhythm.

## Rules that must always hold
1. Only the right character moves me forward, and it always moves me exactly one step.
2. I'm warned only for a recorded burst, and only by a judge who had a clear line of sight to it.
3. I'm disqualified when three different judges have warned me, and never otherwise.
4. A steady rhythm is never called running, however fast it is, and nor is picking it up again after
   a pause.
5. A rival between me and a judge hides me from that judge.
6. Once I've finished or been disqualified, no key changes my result.
7. The report names every word in which I broke stride, and no other.

## Other rules
- The gun goes three seconds after Enter, and keys before it are ignored.
- The first five keystrokes set the rhythm, and can't be bursts. A sprint that's kept up becomes the
  new rhythm after five keys.
- Capitals and punctuation have to match. Backspace, other keys that aren't characters, and anything
  that the terminal marks as a paste aren't footfalls.
- A keystroke is judged where the walker stood as it was struck.
- A burst is announced for two seconds, or until the next. Only another warning replaces a warning.
- A third warning on the last key disqualifies. A dead heat goes to the player.
- Rivals aren't judged, and don't get in each other's way. They leave the track as they finish.
- A rushed space or punctuation mark is reported with the word before it, and a rushed wrong key with
  the word that was due. A word that two judges warn is listed once for each.
- In a short window, the report cuts the passage to keep the results and the words. In one of under
  72 columns, the results take the passage's place, to make room for the verdicts.
- After a finish or a disqualification, the rivals' pace becomes 95% of the player's, within 5 to 300.
  A finish also moves on to the next passage. Giving up changes neither. Once the race is over, Esc
  goes to the lobby, and the result stands.
- A terminal that's slow to take the screen doesn't change when a key counts. If it falls far behind,
  frames are skipped until it catches up.
- Nothing is saved between runs.
