# Notes

## Open questions about the spec
None.

## Rules that must always hold
1. Every figure is exact. Only a printed decimal is rounded, and something that can happen is never
   shown as 0%.
2. The long-run shares of all clips total exactly one.
3. Clips that I marked as alike count as repeats of one another in gaps and targets, and in bans
   unless the ban is `by clip`.
4. A rule that can leave nothing to play is rejected, with a sequence that really causes it. A rule
   that can't is never rejected, and a soft rule can't.
5. A repeat across a reshuffle counts like any other.
6. The number of recordings that I'm told to add meets my target, and no smaller number does. If
   I'm also told to add whole sets, they meet it too, and no fewer sets do.
7. A soft ban gives way only when it must, and by no more than it must. Where the same rule without
   `soft` has no dead end, every share and gap is the same.
8. `by clip` and `soft` cost nothing to a pool that uses neither, in its report or in its time.
9. Asking for sets changes no line that the report already has.
10. `in sets of` costs nothing to a target without it, in its report or in its time.
11. A suggested rule is accepted just as it's written, and meets my target with enough recordings.
12. A pool's own tables or rejection are printed before the search for recordings begins.

## Other rules
- Bans start empty and the first bag starts full. A dead end counts if it can be reached from there,
  however unlikely that is. Figures leave out anything that can only happen during that start.
- If the first plays lock a rule into one of several patterns, shares and chances are averaged by how
  likely each is from a fresh start. The shortest and longest gaps are the extremes over them all.
- An added recording is alike to nothing.
- No pool is refused for its size, and there's no time limit.
- A verdict goes by the exact figure and the report shows only hundredths, so a target of 11.11% can
  be "Missed: 11.11% do."
- A rejection's sequence is a shortest one, unless finding that takes more than `--max-states`.
- If no sequence at all is found within `--max-states`, the rule is still rejected, and the report
  says to raise that limit to see one.
- A rejected pool gets no figures, but if it has a target it's still told how many recordings to add.
- A number of recordings that leaves the rule a dead end doesn't meet a target.
- A search under a bag or a seam needs fewer states than a pool's own report. So it can advise a
  number of recordings that would take a higher `--max-states` to report on, once they're listed.
- A target is met when the exact figure equals it.
- With `by clip` or `soft` and a ban of N, a 0% target tries up to N + 1 recordings. Finding none
  isn't giving up, unless `--max-added` is below N + 1 or a number has too many states.
  It gets that search and its last line even if `within` is longer than the ban, or `bag ban` keeps
  its dead end. Rounding up to whole sets may go past N + 1.
- Under `bag seam N soft`, a sound is still banned once the ban has given way to it, so its second
  copy can count as giving way too.
- A rounded number that's over `--max-added` is given up on, even if it would leave a dead end.
- With a ban of 0, `by clip` and `soft` change nothing in the report, not even the advice.
- A mistake anywhere in the file stops the run before anything is printed.
- If pools end differently, a rejection's exit code wins over that of a pool that wasn't solved.
- Any Unicode space parts words, even a no-break one. Lines end in LF or CR LF, and another kind of
  line break inside a line is a mistake, even in a comment.
- Names are case-sensitive, and a clip's name only has to be unique in its pool.
- Whole numbers go up to 1,000,000,000, which keeps their sums from overflowing. So does a set's size.
