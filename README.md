# That Same Footstep Again

In a game that's played by ear, a repeated footstep stands out. `footstep` is a command for the
sound designer. You list a pool of clips and the rule that picks the next one. It works out exactly
how soon players hear a sound again, and how many more recordings would meet your target.

## A first run
The file examples/gravel.pools has four clips, two of which sound alike. Its rule picks by weight,
but never plays one sound twice running.

    pool gravel
      clip heel weight 3
      clip toe weight 2
      clip scuff_1
      clip scuff_2
      alike scuff_1 scuff_2
      rule weighted ban 1
      target 20% within 2

Build the program, and run it on that file:

    stet build -o tmp/footstep
    tmp/footstep examples/gravel.pools --gaps 3

It prints this report:

    gravel: 4 clips, 3 sounds, weighted picks, no repeat within 1 play

      clip       weight   share  exactly
      heel            3  37.50%      3/8
      toe             2  31.25%     5/16
      scuff_1         1  15.63%     5/32
      scuff_2         1  15.63%     5/32
      all clips       7    100%        1

      sound              shortest gap  average   longest  within 2
      heel                          2     2.67  no limit    60.00%
      toe                           2     3.20  no limit    46.00%
      scuff_1 = scuff_2             2     3.20  no limit    46.00%

         gap   plays  this or less
           1      0%            0%
           2  51.25%        51.25%  ##########################
           3  24.00%        75.25%  ############
      over 3  24.75%

      Target: at most 20% of plays repeat a sound within 2 plays.
      Missed: 51.25% do.
      Add 5 recordings of weight 1, and 17.28% will. No fewer will do.

Clips that are alike make one *sound*. A *gap* counts the plays from one hearing of a sound to the
next, so a gap of 1 is the same sound twice running. The column `within 2` is the part of that
sound's gaps that are 2 or less. All figures are for the long run, and include repeats across a
reshuffle. For more, try examples/cave.pools, whose last pool is rejected on purpose.

## The file
Names are single words. A word that begins with `#` starts a comment.

| Line | Meaning |
|-|-|
| `pool NAME` | Starts a pool. A file may have several. |
| `clip NAME`, `clip NAME weight N` | Adds a clip. Its weight is a whole number, 1 by default. |
| `alike NAME NAME…` | These clips count as repeats of one another. Lines that share a clip are joined. |
| `rule weighted` | Each pick is made in proportion to the weights. |
| `rule weighted ban N` | The same, among the clips whose sound wasn't heard in the last N plays. |
| `rule bag` | A bag holds `weight` copies of each clip. It's drawn at random, and refilled when empty. |
| `rule bag ban N` | Each draw is from the copies whose sound wasn't heard in the last N plays. |
| `rule bag seam N` | The same, but of those N plays only the ones before the reshuffle ban anything. |
| `target P% within N` | Optional. At most P% of plays may repeat a sound from the last N plays. |

A rule's N may be followed by `by clip`, `soft`, or both in that order. If N is 0, they change nothing.
- **`by clip`** bans only the clip that was played, with all its copies. Alike clips still count as
  repeats in gaps and targets, and a clip's share of its sound need not follow its weight.
- **`soft`** plays something anyway. When the ban leaves nothing, that one pick is made as if N were
  the largest smaller number that leaves something. The next pick tries the whole ban again, and a
  bag is never refilled early. The report says on what part of all plays the ban gives way.

A target may end with `adding weight W`, `in sets of K`, or both in that order.
- **`adding weight W`** is the weight of new recordings. By default they have the lightest clip's.
- **`in sets of K`**, where K is at least 2, adds a line that rounds the advice up to whole sets.

## Options and exit codes
With no file, it reads standard input.

| Option | Meaning |
|-|-|
| `--gaps N` | Lists gaps of up to N plays (8). |
| `--exact` | Prints fractions in place of rounded figures. Targets are always judged exactly. |
| `--max-states N` | Gives up on a rule with more than N memory states (1,000,000). |
| `--max-added N` | Gives up on a target that needs more than N recordings, or that rounds up to more (1,000). |

It exits with 0 if every pool was solved, even if a target was missed, 1 if a rule was rejected, 2 for
bad input, 3 if it gave up, and 4 if the report couldn't be written.

## What else a report can say
**The rule is rejected** if it has a *dead end*, which is a sequence of plays that leaves nothing to
play. A soft rule never has one. Any other has one if its ban is at least the number of sounds. A
shorter ban has one only under `bag ban`, when the ban isn't 0 and some sound has two copies or more,
since those can be left until last. The one exception is a ban of all sounds but one, where every
sound has the same number of copies. Under `by clip`, read "clip" for "sound" in all of this.

So with alike clips or weights above 1, `bag ban` is nearly always rejected. `bag seam` doesn't have
that problem, but it can play those two copies in a row, so it can't meet a target of 0%.

**No number of recordings will do.** The report then suggests a rule that meets the target with enough
of them, which is `weighted ban` for 0% and otherwise `bag seam`. It hasn't tried that rule, so run it
to see how many it needs. With none, it may be rejected or still miss. Only one weight of recordings
is tried, so if the report names a weight, another `adding weight` may do. With `by clip` or `soft`,
a 0% target tries only up to N + 1 recordings, and finding none isn't giving up.

**Whole sets won't do.** More isn't always better, so the rounded number can miss the target or leave
a dead end. Then you aren't told to add it, no further set is tried, and the exit code is as it would
be without sets. If that number is over `--max-added` or `--max-states`, the program gives up and
names the limit. There's no line for sets if there's no number to add.

**The ban can lock the order.** The first plays can lock a rule into one of several patterns for ever,
as a ban of all clips but one does. Shares and chances are then averaged by how likely each pattern is
from a fresh start, so one session may do better or worse. The shortest and longest gaps are the
extremes over them all. A solved pool is warned of this just when it has four clips or more, some are
alike, and its ban is `by clip` and at least the number of clips less one. That goes by the pool as
listed, so list any recordings that you add to see whether they bring the warning.

## How long it takes
Time depends mostly on how many different weights there are and how long the ban is. A thousand equal
clips take 0.1 s, and weights 1 to 12 under `weighted ban 4` take 2 s. A million states take about
0.8 GB with 14 different weights, and more in proportion with more.

A pool's tables or rejection are printed first. Then a target tries each number of recordings in turn:
- **`bag`** has a formula. A thousand numbers take under a second for each different weight, however
  heavy, if `within` is 100 or less.
- **`bag seam N`** follows only the first and last N plays of a bag, and so does `bag ban N` where
  nothing that's banned has a second copy. More recordings hardly slow it, but more different weights,
  a longer seam and a longer `within` do.
- **Any other rule** solves each larger pool in full, as if those recordings were listed as clips.
  Each can take a hundred times as long as your own pool.

A bag is also solved in full while it has no more than 2N copies, or while a soft ban can cover all
of it. The same goes if the short way would take more than `--max-states`, as it does when `within`
and a sound's copies are both over a thousand.

`--max-states` doesn't limit the time, and these pools are slow or large well below it. The "ten clips"
have weights 1 to 3 and two alike pairs.

| What's slow | For example |
|-|-|
| Many different weights | Weights 1 to 20 under `weighted ban 4` take about a minute. |
| A long `--gaps` or `within`, where gaps have no limit | Weights 1 to 12 under `weighted ban 4` take about a minute with `--gaps 200`. Two clips under `weighted` take about a minute to give up on `50% within 1000`. Values in the tens of thousands can take minutes. |
| Rejecting many different weights | Weights 1 to 100 under `bag ban 2` take 4.7 GB. |
| A target under a seam | Under `bag seam 3`, the ten clips take 2 s to find the 81 recordings for `2% within 4`, and 25 s for the 171 for `20% within 100`. Under `bag seam 4`, the first target takes 40 s. |
| A long seam over uneven weights | Weights 1 to 6 take 1 s under `bag seam 3`, and 100 s under `bag seam 5`. A seam of most of the bag is slow even for twelve equal clips with two alike pairs, and `soft` allows longer ones. |
| `bag ban N soft` with alike clips or weights above 1 | The ten clips take 0.4 s under `bag ban 1 soft`, but 40 s and 1 GB with 74 more, and about ten minutes to find that `2% within 4` needs that many. |
| A 0% target that can't be met, under a long soft ban | A ban of a hundred plays or more can take minutes, since each number up to N + 1 is solved. |
| A bag of many copies | Weights 50, 30 and 20 are instant under `bag`, but ten times those take 25 s. Four clips of weight 100 take 10 s with a `within` of 100. |
| A bag of very many clips, listed or solved in full for a huge set | 20,000 take 35 s and 2.5 GB, and 100,000 take over 17 GB. |

A suggested rule can be too large as well. Four clips of weight 100 under `bag ban 1` can be told to
try `bag seam 1`, which is then over the default `--max-states`.

## What's proved, and what's only tested
The proofs go by src/history.stet, which states the rules above over the whole history of plays. They
hold for any pool and any length of play, but don't rule out a panic or giving up.

**These are proved of the rules.**
- A rule is rejected just when it can leave nothing to play, whatever the limits on the work.
  Beside a rejection's sequence, the reason that's found for each clip is true. A soft rule is never
  rejected.
- What's remembered between plays gives the next pick the same odds as the whole history does, with
  `by clip` and `soft` too. Getting from those odds to shares and gaps is only tested, and so is the
  search's way of skipping the middle of a bag.
- A soft ban gives way only when it must, and by no more than it must. Where the rule without `soft`
  has no dead end, both leave the same clips eligible after every history. That their figures are
  then the same is only tested.
- Clips that `alike` lines link are one sound, and no others are. A sound weighs what its clips do.
- Adding, subtracting, multiplying, comparing and totaling fractions is exact. A figure's text is
  its exact value, or the nearest hundredth. A chance above zero is never written as 0%, nor one
  below certainty as 100%.

**These are proved of the advice.** Here "meets" and "misses" go by the part of plays that the program
finds to repeat, and that figure is only tested.
- The advised number of recordings meets the target with no dead end, and every smaller number
  misses it or has a dead end. Each number is judged on your pool with just that many more clips, of
  the stated weight and alike to nothing.
- The number in sets is the advised number rounded up to whole sets. If you're told to add those
  sets, they meet the target with no dead end, and no fewer sets do. If you're told that they miss it
  or leave a dead end, they do. You're told to raise `--max-added` for them just when they're over it.
- With `by clip` or `soft`, a 0% target is searched no further than N + 1 recordings. If you're told
  that up to that many won't do, each number misses the target or has a dead end.
- If you're told that recordings leave `bag ban` a dead end, every number of them has one or misses
  the target.
- If you're told that 0% needs a longer ban, or that `bag seam` can play two copies in a row, then
  however many recordings you add, the rule has a dead end or a chance of a repeat keeps coming
  back. That this comes to more than 0% in the long run is argued by hand.

**These are checked on every run,** which stops with a panic sooner than print a wrong report. It's
proved that the first two can't be skipped, and that they test just what's said here.
- The shares of all clips total exactly one.
- A rejection's sequence is one that the rule can play, and it leaves nothing eligible.
- The long-run chances of the memory states are left exactly as they were by one more play, or
  by one more skip over the middle of a bag.

**These are only tested.**
- The shares, gaps and repeat figures are right, with locked patterns too, and so is how often a ban
  gives way. They equal a clip-by-clip model's as exact fractions, on pools of up to five clips, with
  weights of up to a billion for weighted picks and up to nine for bags. The advice is compared with
  that model in floating point, and larger pools with simulated play.
- The search's figure for a pool is the one in that pool's own report, and the model's.
- The search only gives up where a higher limit would help, and only gives up on whole sets for
  `--max-states` when they make too many. Asking for sets changes no other line of the report.
- A suggested rule is accepted as it's written, and meets the target with enough recordings.
- A pool whose sessions repeat differently is warned of. That's tested on up to four clips.
- A pool's tables or rejection come before its search. It's only proved that something does.
- A rule with a dead end gets a sequence, and it's a shortest one. If finding any takes more than
  `--max-states`, the rule is rejected without one, and the report says to raise that limit.
- The file is read rightly, `alike` lines included, and fractions are in lowest terms.
- The report has the right wording, "Met" or "Missed" and exit code, with each figure in its place.
