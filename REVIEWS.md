# Reviews

## 2027-01-08, at ac6f8c9
One bug, in time and memory. I saw no wrong figure, wrong advice or panic.

### Bug: a target on a plain bag of four clips takes minutes and gigabytes

    pool p
      clip a weight 100
      clip b weight 100
      clip c weight 100
      clip d weight 100
      rule bag
      target 5% within 2

**Right:** "Add 36 recordings of weight 100, and 4.89% will", in seconds. Weights written as
percentages are ordinary input. Without its target the pool takes 0.2 s and 42 MB, and README.md says
that a target "takes about that again for each recording", which comes to about 8 s. A few lines of
Python that count a plain bag's draws in fractions find the same answer in a millisecond.

**Seen:** that answer, after 253 s and 4.4 GB, with no options and nothing else running. Other plain
bags, run four at a time on four cores:

| Weights | Target | Right number | Seen |
|-|-|-|-|
| four of 50 | `5% within 3` | 54 | right, after 80 s and 1.2 GB |
| four of 100 | `2% within 2` | 95 | nothing printed when I stopped it at 5 GB, after 283 s |
| 50, 30 and 20 | `2% within 3` | 142 | nothing printed when I stopped it after 400 s |

README.md warns of "a bag of many copies", but calls that last pool instant.

### For the owner to decide
I saw each of these, and none is against the spec.
- **Whole sets that miss give no number to buy.** This is the open question in NOTES.md. One clip of
  weight 2 under `bag ban 1 soft`, with `target 1% within 1 in sets of 2`, is told that one set misses
  (1.85%), and exits with 0. Two sets would meet it (0.71%), and the report doesn't say so.
- **A locked order can be "Met" while most sessions miss.** Four equal clips with one alike pair,
  under `weighted ban 3 by clip` with `target 20% within 1`, get "Met: 16.67% do." Two sessions in
  three repeat 25% for ever. The average is what was asked for, but the report doesn't mention the lock.
- **`bag ban N soft` over uneven weights is slow,** and isn't in README.md's list of slow pools.
  Weights 3, 3, 2, 2, 2, 1, 1 and 1 take 7 s under `bag ban 4 soft`, and 105 s with
  `target 5% within 4`, which needs four recordings.
- **A suggested rule may not work.** Weights 2, 1 and 1 under `bag`, with `target 0% within 1`, get
  "0% needs a ban of 1 play". Then `bag ban 1` is rejected and `bag seam 1` can't reach 0%, though
  both go on to suggest `weighted ban 1`. Elsewhere, "Try `bag seam`" leaves out the rule's number.
- **A verdict can look wrong.** Three equal clips under `bag`, with `target 11.11% within 1`, get
  "Missed: 11.11% do", as NOTES.md says.

### What I tried
- About 13,000 random pools against a new clip-by-clip model in floating point, with up to seven
  clips, bans of up to 7, and every rule with `by clip` and `soft`. Shares, gaps, giving way, verdicts,
  exit codes and the lengths of 3,800 rejections' sequences all agreed. So did the advice, up to six
  recordings, on the 7,000 that the model could follow, with 1,700 lines for sets. Another 28 pools,
  all long soft bans on a bag or long seams, were stopped at 8 s and not compared.
- Odd percentages and set sizes, misplaced words, keywords and Persian as names, a ban of a billion,
  empty input, a folder, a full disk, and the report piped back in.
- Sets at and over `--max-added`, sets over `--max-states`, rejections of bags with thousands of
  copies, 20,000 clips, and twelve clips with two alike pairs under each rule.
- Each thing that README.md calls proved, against its claims. None is false. But "all its shortcuts"
  could be taken to cover the solver's, which are only tested, and nothing said that a suggested rule
  is unchecked.
