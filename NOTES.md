# Notes

## Open questions about the spec
None.

## Rules that must always hold
1. Every figure is exact, and a target goes by the exact figure. Only a printed decimal is rounded,
   and something that can happen is never shown as 0%.
2. The long-run shares of all clips total exactly one.
3. Every repeat counts in gaps and targets, across a reshuffle too. Clips that I marked as alike
   count as repeats of one another there, and in bans unless the ban is `by clip`.
4. A rule that can leave nothing to play is rejected, however unlikely that is, with a sequence that
   really causes it. A rule that can't is never rejected.
5. A soft ban always leaves something to play. It gives way only when it must, and by no more than
   it must, so where the same rule without `soft` has no dead end, every share and gap is the same.
6. The number of recordings that I'm told to add meets my target with no dead end, and no smaller
   number does. If I'm also told to add whole sets, they meet it too, and no fewer sets do.
7. A suggested rule is accepted just as it's written, and meets my target with enough recordings.
8. A pool's own tables or rejection are printed before the search for recordings begins.

## Other rules
- Bans start empty and the first bag starts full. Figures leave out anything that can only happen
  during that start, but a dead end counts even there.
- Under `bag seam N soft`, a sound is still banned once the ban has given way to it, so its second
  copy can count as giving way too.
- A rejection's sequence is a shortest one, unless finding that takes more than `--max-states`.
- A rejected pool gets no figures, but if it has a target it's still told how many recordings to add.
- A target is met when the exact figure equals it. The report shows only hundredths, so a target of
  11.11% can be "Missed: 11.11% do."
- With `by clip` or `soft`, a 0% target gets its search of up to N + 1 recordings even if `within` is
  longer than the ban, or `bag ban` keeps its dead end. It gives up only if `--max-added` is below
  N + 1 or a number has too many states. Rounding up to whole sets may go past N + 1.
- Whole sets that are over `--max-added` are given up on, even if they would leave a dead end.
- A search under a bag or a seam needs fewer states than a pool's own report. So it can advise a
  number of recordings that would take a higher `--max-states` to report on, once they're listed.
- If pools end differently, a rejection's exit code wins over that of a pool that wasn't solved.
- A mistake anywhere in the file stops the run before anything is printed.
- Any Unicode space parts words, even a no-break one. Lines end in LF or CR LF, and another kind of
  line break inside a line is a mistake, even in a comment. A byte-order mark is only skipped at the
  start of the file.
- Names are compared byte for byte, so case matters. A clip's name only has to be unique in its pool.
- Whole numbers go up to 1,000,000,000. Beyond that, no pool is refused for its size, and there's no
  time limit.
