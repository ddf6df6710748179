# Reviews

## 2027-01-08, second review, at 9e4a870
One bug, in time. I saw no wrong figure, wrong advice or panic. The code hasn't changed since the
review below, so its bug is still open too.

### Bug: a target on ten light clips under a short seam takes minutes

    pool p
      clip a weight 3
      clip b weight 3
      clip c weight 3
      clip d weight 2
      clip e weight 2
      clip f weight 2
      clip g weight 2
      clip h
      clip i
      clip j
      alike a b
      alike d e
      rule bag seam 3
      target 2% within 4

**Right:** "Add 81 recordings of weight 1, and 1.99% will", in seconds. Simulated play gives 2.02%
with 80 and 1.99% with 81. Without its target the pool takes 0.4 s, so README.md's "about that again
for each recording" comes to about 30 s. It has no long seam and only 20 copies, so it isn't among
README.md's slow pools, and `bag seam` is the rule that the report suggests for such clips.

**Seen:** that answer after 256 s, in 171 MB. Nothing is printed meanwhile, not even the pool's own
tables. These were run up to four at a time on four cores:

| Pool | Rule | Target | No target | Advice | Seen |
|-|-|-|-|-|-|
| the above | `bag seam 3` | `5% within 4` | 0.4 s | 43 | 69 s |
| the above | `bag ban 1 soft` | `2% within 4` | 0.3 s | 74, not checked | 623 s and 1.1 GB |
| 2 3 1 3 2 2 1 3 2 1 3, first two alike | `bag seam 2` | `2% within 6` | 0.2 s | 94 | 356 s |

The symptom is that of the bug below, but the input differs: that one is a plain bag of heavy clips,
and under plain `bag` these two pools get their advice in 0.2 s or less. So try a fix on both.

### For the owner to decide
I saw each of these, and none is against the spec.
- **"No number of recordings meets it" holds for one weight, which it doesn't name.** Two alike pairs
  of equal clips under `bag ban 2`, with `target 0% within 2`, get that line. With `adding weight 2`,
  one recording meets it. Three equal clips under `bag ban 3` get it only with `adding weight 2`.
- **A rejection's sequence can be longer than it need be, without saying so,** as NOTES.md allows.
  Weights 1 to 30 under `bag ban 2` get 435 plays where 408 would do, after 5 s and 2 GB. With
  `--max-states 20000` they get as many in 0.1 s. Weights 1 to 100 take 4.8 GB to be rejected.
- **Many different weights take about a minute with no target.** Weights 1 to 20 take 66 s under
  `weighted ban 4`, and 1 to 30 take 44 s under `weighted ban 3`. Weights 1 to 12 under
  `weighted ban 4` take 34 s with `--gaps 200`, though README.md only warns of tens of thousands.
- **Names that look the same can be two clips.** `café` with its accent composed and not, or `a` with
  and without a zero-width space, are accepted as two sounds, and their rows can't be told apart.
- **Joining two files fails if the second begins with a byte-order mark,** with the puzzling
  "expected pool, clip, alike, rule or target, not pool".

### What I tried
- 6,400 random pools of up to six clips against a new model in exact fractions, 1,200 of them with
  several locked patterns. Every table cell, bar and verdict agreed, half of them under `--exact`.
  They had weights of up to a billion, bans of up to 14, `within` up to 30, `--gaps` up to 25, and
  targets within 30 decimal places of the true figure. Each got the same report as a file's second
  pool, and under a low `--max-states` either the same report or a request to raise it.
- 371 doomed pools of up to 40 clips, with weights of up to 100. Each got a sequence in 10 s or less,
  which I replayed to its dead end.
- Advice of 81, 94 and 104 recordings under seams, against 50 million simulated plays at that number
  and at one fewer. All agreed.
- The time of 500 pools of 4 to 16 clips, with weights and targets that a designer might write. None
  panicked. 15 were stopped at 10 s, all with targets, and I followed up two of them.
- Odd and repeated options, a link, a loop of links, a pipe as the file, closed input and output,
  UTF-16, a file name that isn't UTF-8, wide and joined characters in names, and odd whole numbers.

## 2027-01-08, at ac6f8c9
One bug, in time and memory. I saw no wrong figure, wrong advice or panic.

### Bug: a target on a plain bag of four clips takes minutes and gigabytes

    pool p
      clip a weight 100
      clip b weight 100
      clip c weight 100
      clip d weight 100
      rule bag
      target 5% within 2

**Right:** "Add 36 recordings of weight 100, and 4.89% will", in seconds. Weights written as
percentages are ordinary input. Without its target the pool takes 0.2 s and 42 MB, and README.md says
that a target "takes about that again for each recording", which comes to about 8 s. A few lines of
Python that count a plain bag's draws in fractions find the same answer in a millisecond.

**Seen:** that answer, after 253 s and 4.4 GB, with no options and nothing else running. Other plain
bags, run four at a time on four cores:

| Weights | Target | Right number | Seen |
|-|-|-|-|
| four of 50 | `5% within 3` | 54 | right, after 80 s and 1.2 GB |
| four of 100 | `2% within 2` | 95 | nothing printed when I stopped it at 5 GB, after 283 s |
| 50, 30 and 20 | `2% within 3` | 142 | nothing printed when I stopped it after 400 s |

README.md warns of "a bag of many copies", but calls that last pool instant.

### For the owner to decide
I saw each of these, and none is against the spec.
- **Whole sets that miss give no number to buy.** This is the open question in NOTES.md. One clip of
  weight 2 under `bag ban 1 soft`, with `target 1% within 1 in sets of 2`, is told that one set misses
  (1.85%), and exits with 0. Two sets would meet it (0.71%), and the report doesn't say so.
- **A locked order can be "Met" while most sessions miss.** Four equal clips with one alike pair,
  under `weighted ban 3 by clip` with `target 20% within 1`, get "Met: 16.67% do." Two sessions in
  three repeat 25% for ever. The average is what was asked for, but the report doesn't mention the lock.
- **`bag ban N soft` over uneven weights is slow,** and isn't in README.md's list of slow pools.
  Weights 3, 3, 2, 2, 2, 1, 1 and 1 take 7 s under `bag ban 4 soft`, and 105 s with
  `target 5% within 4`, which needs four recordings.
- **A suggested rule may not work.** Weights 2, 1 and 1 under `bag`, with `target 0% within 1`, get
  "0% needs a ban of 1 play". Then `bag ban 1` is rejected and `bag seam 1` can't reach 0%, though
  both go on to suggest `weighted ban 1`. Elsewhere, "Try `bag seam`" leaves out the rule's number.
- **A verdict can look wrong.** Three equal clips under `bag`, with `target 11.11% within 1`, get
  "Missed: 11.11% do", as NOTES.md says.

### What I tried
- About 13,000 random pools against a new clip-by-clip model in floating point, with up to seven
  clips, bans of up to 7, and every rule with `by clip` and `soft`. Shares, gaps, giving way, verdicts,
  exit codes and the lengths of 3,800 rejections' sequences all agreed. So did the advice, up to six
  recordings, on the 7,000 that the model could follow, with 1,700 lines for sets. Another 28 pools,
  all long soft bans on a bag or long seams, were stopped at 8 s and not compared.
- Odd percentages and set sizes, misplaced words, keywords and Persian as names, a ban of a billion,
  empty input, a folder, a full disk, and the report piped back in.
- Sets at and over `--max-added`, sets over `--max-states`, rejections of bags with thousands of
  copies, 20,000 clips, and twelve clips with two alike pairs under each rule.
- Each thing that README.md calls proved, against its claims. None is false. But "all its shortcuts"
  could be taken to cover the solver's, which are only tested, and nothing said that a suggested rule
  is unchecked.
