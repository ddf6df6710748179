# That Same Footstep Again

`footstep` computes exactly how soon players hear a sound repeated under weighted picks, shuffled
bags and recent-sound bans, and how many more recordings would meet your target.

    stet build -o tmp/footstep
    tmp/footstep examples/cave.pools

That example has three pools, and the last is rejected on purpose. This is the first:

    pool gravel
      clip heel weight 3
      clip toe weight 2
      clip scuff_1
      clip scuff_2
      alike scuff_1 scuff_2
      rule weighted ban 1
      target 20% within 2

Its report has these lines, among others:

    clip       weight   share  exactly
    heel            3  37.50%      3/8

    sound              shortest gap  average   longest  within 2
    scuff_1 = scuff_2             2     3.20  no limit    46.00%

       gap   plays  this or less
         2  51.25%        51.25%  ##########################

    Target: at most 20% of plays repeat a sound within 2 plays.
    Missed: 51.25% do.
    Add 5 recordings of weight 1, and 17.28% will. No fewer will do.

Clips that are alike make one *sound*. A *gap* counts the plays from one hearing of a sound to the
next, so a gap of 1 is the same sound twice running. `within 2` is the part of that sound's gaps that
are 2 or less. All figures are for the long run, and include repeats across a reshuffle.

## The file
Names are single words. A word that begins with `#` starts a comment.

| Line | Meaning |
|-|-|
| `pool NAME` | Starts a pool. A file may have several. |
| `clip NAME`, `clip NAME weight N` | A clip. Its weight is a whole number, 1 by default. |
| `alike NAME NAME…` | These clips count as repeats of one another. Lines that share a clip are joined. |
| `rule weighted` | Each pick is made in proportion to the weights. |
| `rule weighted ban N` | The same, among the clips whose sound wasn't heard in the last N plays. |
| `rule bag` | A bag holds `weight` copies of each clip. It's drawn at random, and refilled when empty. |
| `rule bag ban N` | Each draw is from the copies whose sound wasn't heard in the last N plays. |
| `rule bag seam N` | The same, but of those N plays only the ones before the reshuffle ban anything. |
| `rule … N by clip` | A play bans only that clip, and not those that are alike. |
| `rule … N soft`, `rule … N by clip soft` | If the ban leaves nothing to play, it gives way. |
| `target P% within N` | Optional. At most P% of plays may repeat a sound from the last N plays. |
| `target P% within N adding weight W` | The same, with a weight for new recordings. By default they have the lightest clip's. |
| `target … in sets of K` | Either of those, with the advice also rounded up to whole sets. K is at least 2. |

With alike clips or weights above 1, `bag ban` is nearly always rejected, because two copies of one
sound can be left until last. `bag seam` doesn't have that problem, but it can play those two copies
in a row, so it can't meet a target of 0%.

To be exact, a rule that isn't `soft` has a dead end if its ban is at least the number of sounds. A
shorter ban has one only under `bag ban`, when the ban isn't 0 and some sound has two copies or more.
The one exception is a ban of all sounds but one, where every sound has the same number of copies.

Where no number of recordings meets a target, the report suggests a rule that will with enough of
them. That's `weighted ban` for 0%, and otherwise `bag seam`. Only one weight of recordings is tried,
so if the line names a weight, another `adding weight` may do:

    No number of recordings of weight 1 meets it, as they leave `bag ban` a dead end. Try `bag seam 1`.

## Bans as engines apply them
`weighted ban N`, `bag ban N` and `bag seam N` may end with `by clip`, `soft`, or both in that
order. If N is 0, they change nothing.

**`by clip`** is for an engine that bans only the very clip that it played, with all its copies.
Alike clips still count as repeats in gaps and targets. Six equal clips with two alike pairs repeat
0% within 3 under `weighted ban 3`, but 40% under `weighted ban 3 by clip`. A clip's share need not
be in proportion to its weight within its sound. The rule can still have a dead end, by the test
above with "clip" in place of "sound".

**`soft`** is for an engine that plays something anyway. When the ban leaves nothing eligible, that
one pick is made as if N were the largest smaller number that leaves something. The next pick tries
the whole ban again, and a bag is never refilled early. So a soft rule is never rejected, and its
report says what part of all plays needed a shorter ban. Under `bag ban 1 soft`, the same six
clips get:

    The ban gives way on 1.43% of plays.

The first plays can lock a rule into one of several patterns for ever, as a ban of all clips but one
does. Shares and chances are then averaged by how likely each pattern is from a fresh start, so any
one session may do better or worse. The shortest and longest gaps are the extremes over them all.
A solved pool gets this warning just when it has four clips or more, some are alike, and its ban is
`by clip` and at least the number of clips less one:

    A ban this long can lock the order. These are averages, and one session may do worse.

That goes by the pool as listed, without added recordings. So the recordings that you're told to add
can make such a pool with no warning. List them as clips to see.

With either word, a 0% target tries up to N + 1 recordings. If none will do, the report ends like
this, which isn't giving up:

    Up to 2 recordings of weight 1 won't do. Try `weighted ban 1`.

## Recordings that come in sets
A target may end with `in sets of K`, after `adding weight W` if it has both. The advice then gets
one more line, which rounds it up to whole sets of the same kind of recording. With
`target 20% within 2 in sets of 4`, the pool above gets:

    Add 5 recordings of weight 1, and 17.28% will. No fewer will do.
    In sets of 4, add 8 recordings (2 sets), and 12.09% will.

There's no such line if there's no number to add. If the rounded number is over `--max-added`, or
makes more states than `--max-states`, it gives up and names the limit:

    NOT SOLVED: in sets of 4, that's 8 recordings. Raise --max-added.

More isn't always better, so the rounded number can miss the target or leave a dead end. Then you
aren't told to add it, no further set is tried, and the exit code is as it would be without sets:

    In sets of 2, that's 2 recordings (1 set), but they miss the target: 1.85% will repeat.
    In sets of 2, that's 2 recordings (1 set), but they leave the rule a dead end.

## Options and exit codes
With no file, it reads standard input.

| Option | Meaning |
|-|-|
| `--gaps N` | Lists gaps of up to N plays (8). |
| `--exact` | Prints fractions in place of rounded figures. Targets are always judged exactly. |
| `--max-states N` | Gives up on a rule with more than N memory states (1,000,000). |
| `--max-added N` | Gives up on a target that needs more than N recordings, or that rounds up to more (1,000). |

It exits with 0 if every pool was solved, even if a target was missed, 1 if a rule was rejected, 2 for
bad input, 3 if it gave up, and 4 if the report couldn't be written.

## How long it takes
Sounds of equal weight are solved together, so time depends mostly on how many different weights
there are and how long the ban is. A thousand equal clips take 0.1 s, and twelve different weights
under `weighted ban 4` take 2 s. A million states take about 0.8 GB with 14 different weights, and
more in proportion with more.

A pool's tables or rejection are printed first. Then a target tries each number of recordings in
turn, and what that adds depends on the rule:
- **`bag`** has a formula. A thousand numbers take under a second for each different weight, however
  heavy, if `within` is 100 or less.
- **`bag seam N`** follows only the first and last N plays of a bag, so more recordings hardly slow it.
  More different weights do, and so does a longer seam or `within`. Ten clips of weights 1 to 3 with
  two alike pairs get to 81 recordings in 2 s, under `bag seam 3` with `target 2% within 4`. They
  take 25 s for the 171 that `20% within 100` needs, and 40 s for the first target under
  `bag seam 4`. The same method serves `bag ban N` where nothing that's banned has a second copy.
- **Any other rule** solves each larger pool in full. Each number takes about as long as your pool
  would with those recordings listed as clips, which can be a hundred times what it takes alone.

A bag is also solved in full while it has no more than 2N copies, or while a soft ban can cover all
of it. The same goes if the short way would take more than `--max-states`, as it does when `within`
and a sound's copies are both over a thousand.

`--max-states` doesn't limit the time, and some pools take minutes well below it:
- A soft bag, `bag ban N soft`, with alike clips or weights above 1, above all with a target. Those
  ten clips take 0.4 s under `bag ban 1 soft`, but 40 s and 1 GB with 74 more, and about ten minutes
  to find that `2% within 4` needs that many.
- A long seam over uneven weights. Weights 1 to 6 take 1 s under `bag seam 3`, and 100 s under
  `bag seam 5`, where the exact figures have over a thousand digits. A seam of most of the bag is slow
  even for twelve equal clips with two alike pairs, and `soft` allows longer ones.
- A bag of many copies. Weights 50, 30 and 20 are instant under `bag`, but ten times those
  take 25 s. Four clips of weight 100 take 10 s with a `within` of 100.
- A `--gaps` or `within` in the tens of thousands, where gaps have no limit.
- A 0% target that can't be met, under a soft ban of a hundred plays or more. Each number of
  recordings up to N + 1 is solved in turn.
- A bag of tens of thousands of clips, if they're listed or it's solved in full for a huge set.
  20,000 take 35 s and 2.5 GB, and 100,000 take over 17 GB.

## How sure the answers are
src/history.stet states the rules above over the whole history of plays, and the proofs go by that.
They hold for any pool and any length of play, but don't rule out a panic or giving up.

**Proved of the rules**
- A rule is rejected just when it can leave nothing to play, whatever the limits on the work.
  Beside a rejection's sequence, the reason that's found for each clip is true. A soft rule is never
  rejected.
- What's remembered between plays gives the next pick the same odds as the whole history does, by
  clip and soft too. Getting from those odds to shares and gaps is only tested, and so is the
  search's way of skipping the middle of a bag.
- A soft ban gives way only when it must, and by no more than it must. Where the rule without `soft`
  has no dead end, both leave the same clips eligible after every history. That their figures are
  then the same is only tested.
- Clips that `alike` lines link are one sound, and no others are. A sound weighs what its clips do.
- Adding, subtracting, multiplying, comparing and totaling fractions is exact. A figure's text is
  its exact value, or the nearest hundredth. A chance above zero is never written as 0%, nor one
  below certainty as 100%.

**Proved of the advice.** Here "meets" and "misses" go by the part of plays that the program finds
to repeat, and that figure is only tested.
- The advised number of recordings meets the target with no dead end, and every smaller number
  misses it or has a dead end. Each number is judged on your pool with just that many more clips, of
  the stated weight and alike to nothing.
- The number in sets is the advised number rounded up to whole sets. If you're told to add those
  sets, they meet the target with no dead end, and no fewer sets do. If you're told that they miss it
  or leave a dead end, they do. You're told to raise `--max-added` for them just when they're over it.
- With `by clip` or `soft`, a 0% target is searched no further than N + 1 recordings. If you're told
  that up to that many won't do, each number misses the target or has a dead end.
- If you're told that recordings leave `bag ban` a dead end, every number of them has one or misses
  the target.
- If you're told that 0% needs a longer ban, or that `bag seam` can play two copies in a row, then
  however many recordings you add, the rule has a dead end or a chance of a repeat keeps coming
  back. That this comes to more than 0% in the long run is argued by hand.

When the report suggests another rule, it hasn't tried that. Run it to see how many recordings it
needs, since with none it may be rejected or still miss your target.

**Checked on every run,** which stops with a panic sooner than print a wrong report. It's proved that
the first two can't be skipped, and that they test just what's said here.
- The shares of all clips total exactly one.
- A rejection's sequence is one that the rule can play, and it leaves nothing eligible.
- The long-run chances of the memory states are left exactly as they were by one more play, or
  by one more skip over the middle of a bag.

**Only tested**
- The shares, gaps and repeat figures, with locked patterns, and how often a ban gives way. They
  equal a clip-by-clip model's as exact fractions, on pools of up to five clips, with weights of up
  to a billion for weighted picks and up to nine for bags. The advice is compared with that model in
  floating point, and larger pools with simulated play.
- That the search's figure for a pool is the one in that pool's own report, and the model's.
- That a suggested rule is accepted as it's written, and meets the target with enough recordings.
- That a pool whose sessions repeat differently is warned of, on pools of up to four clips.
- That a pool's tables or rejection come before its search. It's proved that something does.
- That the search finds a sequence for a rule that has a dead end, and that it's a shortest one. If
  finding any takes more than `--max-states`, the rule is rejected without one.
- That the search for recordings only gives up where a higher limit would help, and that whole sets
  are only given up on for `--max-states` when they make too many.
- That asking for sets changes no other line of the report.
- Reading the file, `alike` lines included.
- The report's wording, putting each figure in its place, "Met" or "Missed", and the exit codes.
- That fractions are in lowest terms.
