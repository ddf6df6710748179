# Notes

## Open questions about the spec
- **Is "alike" transitive?** We say yes. If a is alike to b, and b to c, all three are one *sound*.
  That can only overstate repetition, and the report shows which clips were joined.
- **Does a ban know which clips are alike?** We say yes: it bans the sound, and so every clip of it.
  An engine that bans only the very clip that it played will repeat more than we report.
- **What is a weight in a bag?** We take it as the number of copies of the clip in each bag.
- **What is a repetition target?** We take it as "at most P% of plays repeat a sound that was heard
  in the N plays before", in the long run.
- **What is an added recording like?** We take it to be alike to nothing, and as heavy as the
  pool's lightest clip unless the target gives a weight.
- **How small is a small pool?** The spec gives no size, so no pool is refused for its size. The
  work stops at `--max-states` and `--max-added`, says so, and the user can raise both. Neither
  limits the time, and README.md lists small pools that take minutes. Should there be a time limit?
- **Must a rejection give its sequence, however long?** We stop looking at `--max-states`, and
  reject the rule without one. At the default, that takes a bag of many thousands of copies.
- **May a rounded figure seem to contradict its verdict?** We round to hundredths and judge exactly,
  so a target of 11.11% can be "Missed: 11.11% do." More digits could be shown where they matter.

## Rules that must always hold
1. Every figure is exact. Only a printed decimal is rounded, and something that can happen is never
   shown as 0%.
2. The long-run shares of all clips total exactly one.
3. Clips that I marked as alike count as repeats of one another, in gaps, bans and targets.
4. A rule that can leave nothing to play is rejected, with a sequence that really causes it. A rule
   that can't is never rejected.
5. A repeat across a reshuffle counts like any other.
6. The number of recordings that I'm told to add meets my target, and no smaller number does.

## Other rules
- Bans start empty and the first bag starts full. A dead end counts if it can be reached from there,
  however unlikely that is. Figures leave out anything that can only happen during that start.
- A rejection's sequence is a shortest one, unless finding that takes more than `--max-states`.
- If no sequence at all is found within `--max-states`, the rule is still rejected, and the report
  says to raise that limit to see one.
- A rejected pool gets no figures, but if it has a target it's still told how many recordings to add.
- A number of recordings that leaves the rule a dead end doesn't meet a target.
- A target is met when the exact figure equals it.
- A mistake anywhere in the file stops the run before anything is printed.
- If pools end differently, a rejection's exit code wins over that of a pool that wasn't solved.
- Any Unicode space parts words, even a no-break one. Lines end in LF or CR LF, and another kind of
  line break inside a line is a mistake, even in a comment.
- Names are case-sensitive, and a clip's name only has to be unique in its pool.
- Whole numbers go up to 1,000,000,000, which keeps their sums from overflowing.
