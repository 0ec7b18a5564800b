# splitter

Divides headset test recordings into tuning and evaluation folders with balanced lighting and
motion, keeping related recordings on the same side.

Build it with `stet release -o out/splitter`, and put `out/` on your PATH.

    splitter preview RECORDINGS      # shows the split, and changes nothing
    splitter build RECORDINGS OUT    # records it, and fills OUT/tuning and OUT/evaluation with links

Run `build` again whenever the recordings change. It exits with 1 if it refuses or fails, and with 2
for a wrong command line. If a first split would be all one group, it's reported and refused, with a
suggestion of `--untangle`.

## Describing recordings
Each subfolder of RECORDINGS is one recording, and has a `recording.json` with these five fields:

    {"room": "lab", "wearer": "ann", "take": "lab-ann", "lighting": "dim", "motion": "fast"}

`take` names the original take, or the recording that this one was cut from. `room`, `wearer` and
`take` may each be a list. Recordings that share any of them are related. A recording's
folder name counts as one of its takes. Unknown fields are ignored.

Rooms, wearers, takes and conditions are matched and shown in a plain form, whether they come from a
description, the targets or the history. Case, outer spaces and invisible characters (Unicode's
default ignorable ones) are ignored, and each run of white space counts as one space. I, i, İ and ı
are one letter, shown as i. "lab a", "lab-a" and "laba" still differ, and a description with a blank
name is refused. A folder's name is matched that way as a take, but is shown, linked and remembered
exactly as it is.

By default, evaluation gets 20% of the recordings, in the same mix as the whole collection. To
change that, add `RECORDINGS/split-targets.json`. This asks for 30%, of which half should be dim and
two fifths fast:

    {"evaluation": 30, "lighting": {"dim": 50}, "motion": {"fast": 40}}

Without `--untangle`, it prefers a split with, in this order:
1. the fewest newcomers held out;
2. recordings on both sides;
3. a share for evaluation within 5 points of its target, as rounded in the Balance table, or else
   the nearest share;
4. the best balance.

The choice is exact with up to 12 newcomers, or with up to 20 groups to place and nothing to hold
out. **Beyond that it searches, and may miss the best share or balance,** though it still holds out
the fewest.

`RECORDINGS/split-history.json` is where builds remember what they've placed, and what each
recording was cut from. **Back it up with the recordings,** since it's the only record of what was
tuned on. It goes by folder name, so a renamed recording is a newcomer. Correcting a tuning
recording's description adds to what's remembered, and removes nothing. If you've tuned on a recording that no build put in tuning, say so once, with
`splitter build RECORDINGS OUT --tuned NAME`. Tuning can't be undone, so preview first.

## Excluding a bad recording
To keep a recording out of the results without moving its folder, add `"exclude": true`:

    {"room": "lab", "wearer": "bob", "take": "lab-bob", "lighting": "dim", "motion": "slow",
     "exclude": true}

The five usual fields are still required. `false` is the same as no field, and any other value is
refused. An excluded recording counts as if its folder weren't there: it's on neither side, a build
removes its link, and it isn't counted anywhere. Take the mark off, and it's
like a folder that has been put back. The report lists each one, just before the balance:

    Excluded
      dock-di
      lab-bob

If every recording is excluded, the command exits with 1, prints no report and changes nothing,
even with `--tuned`.

**Excluding doesn't hide what was tuned on.** An excluded tuning recording's description counts like
any other's: its relatives stay out of evaluation, corrections are remembered, and a changed folder
is refused. `--tuned` accepts any excluded recording, which stays unlinked and uncounted. The report
explains a tie to one as it does a tie to a deleted one.

**A crop of an excluded recording still has that one's takes,** even if no build saw it before it
was marked, since it's the same footage.

## Untangling oversized groups
A few visits between sites can tie a whole collection together, so that evaluation can't get its
share. `--untangle N` lets `preview` and `build` hold out up to N more newcomers than they otherwise
would. It works on first builds and later batches, and with `--tuned`.

    splitter preview RECORDINGS --untangle 5
    splitter build RECORDINGS OUT --untangle 5

A split is allowed if it stays within N, has recordings on both sides, and gives evaluation a share
within 5 points of its target. Nothing that was placed before moves, and each held-out newcomer has
to share a room, wearer or take with each side. Of the allowed splits it prefers, in this order:
1. one where every lighting and motion in evaluation is within 10 points of its target;
2. the fewest held out;
3. the best balance.

Points are those between the rounded percentages in the Balance table. Since the mix comes first, a
large N may be spent on it, so preview before you build. If no allowed split is found, the command
exits with 1, prints no report and changes nothing. Give a larger N, set another target, or leave
the option out. Later builds don't need the option to keep an untangled split.

With up to 12 newcomers, the choice is exact. **With more, it searches, and may miss the best
split,** or find none though there is one. But if the split without the option is allowed, it never
does worse than that.

## When a tuning folder changes
A folder is *changed* if the history has its name for tuning, and its own description gives a room,
wearer or take that the history doesn't have for that name. If changed folders would withdraw a
recording that would otherwise stay in evaluation, `preview` and `build` refuse, print no report and
change nothing. For each folder that's to blame, they name what's new and a recording that it would
withdraw. Then either:
- rename the folder, if it's a different recording, or
- give `--tuned NAME`, if it's the one that was tuned on. That withdraws the recording for good.

A change that withdraws nothing goes ahead. So does a withdrawal that comes from editing an
evaluation recording, or from a newcomer revealing a shared take.

**Don't renumber or swap folders,** since the history goes by their names. If that leaves the
evaluation folders holding recordings that are tied to tuning, it counts as editing them, so a build
can go ahead and lose them for good. If a preview shows withdrawals that you don't expect, put the
names back before you build.

Where takes are folders' names, renumbering also makes each recording look like a crop of the next.
So **a recording may inherit a take by way of at most 100 others,** counting the shortest way, and
any that are excluded or deleted. Beyond that, `preview` and `build` name one such recording, exit
with 1, print no report and change nothing. Put the names back, or give the original take.

## Ways that it can still leak
- A take may name no known recording, so a crop loses its tie if its take is misspelled or its
  source is deleted before a build has seen it: check the spelling, and build before you delete one.
- A crop loses its source's takes if the source is deleted, renamed or excluded, and another
  recording has that name in any spelling: don't reuse the name of a recording that has crops.
- A first build needn't be asked for, so if the history is lost and OUT is new or empty, a build
  starts afresh and may evaluate what was tuned on: restore the history from your backup first.
- A build updates only the OUT that it's given, so another may still have evaluation links to what's
  since been tuned on: keep one OUT, or build each again before you use it.
- Moving out a source that no build has saved, as the refusal of one group advises, cuts its crops'
  tie: exclude it instead, which doesn't.
- A recording inside another's folder isn't read, and is linked with the outer one: give each
  recording its own subfolder of RECORDINGS.
- After an older history is restored, a deleted tuning recording that it lacks can't be named with
  `--tuned`: back up the history after every build.

## Other limits
- `"Exclude"` is an unknown field, so it's ignored.
- ' and ’ differ, so O'Neil and O’Neil are two wearers.
- A `lost+found` folder in RECORDINGS stops every command, as a recording with no description.

## An example
    add() {
      mkdir -p "recordings/$1-$2"
      printf '{"room": "%s", "wearer": "%s", "take": "%s-%s", "lighting": "%s", "motion": "%s"}' \
        "$1" "$2" "$1" "$2" "$3" "$4" > "recordings/$1-$2/recording.json"
    }
    add lab ann dim fast; add lab amy bright slow; add yard amy bright fast
    add attic cy dim slow; add hall bob dim fast; add hall bea bright slow
    echo '{"evaluation": 30}' > recordings/split-targets.json
    splitter build recordings split

    add lab bob dim slow    # Bob is in evaluation, and the lab is in tuning.
    splitter preview recordings

The preview prints:

    Balance
                       tuning       evaluation       target
      all recordings        4  67%           2  33%     30%
      lighting bright       2  50%           1  50%     50%
      lighting dim          2  50%           1  50%     50%
      motion fast           2  50%           1  50%     50%
      motion slow           2  50%           1  50%     50%

    Oversized groups
      lab-amy and 2 more, in tuning. The smaller side has room for 2.
        2 share room "lab"
        2 share wearer "amy"

    Held out
      lab-bob would join the two sides:
        it shares room "lab" with lab-amy, which is in tuning
        it shares wearer "bob" with hall-bob, which is in evaluation

    7 recordings: 4 for tuning and 2 for evaluation in 3 groups, and 1 held out.

Then Ann visits a new site, which would take all of it into tuning:

    add dock di dim fast; add dock dan bright slow; add dock ann dim slow
    echo '{"evaluation": 50}' > recordings/split-targets.json
    splitter preview recordings --untangle 3

That preview puts dock-dan and dock-di in evaluation, and ends:

    Held out
      dock-ann would join the two sides:
        it shares wearer "ann" with lab-ann, which is in tuning
        it shares room "dock" with dock-dan, which is in evaluation
      lab-bob would join the two sides:
        it shares room "lab" with lab-amy, which is in tuning
        it shares wearer "bob" with hall-bob, which is in evaluation

    Untangling
      Held out 1 more, of 3 allowed. Evaluation goes from 22% to 50%.

    10 recordings: 4 for tuning and 4 for evaluation in 4 groups, and 2 held out.

## What's proved
These rules hold for any input. But they go by what the descriptions and the history say, so **none
of them rules out the leaks above.** Two names count as the same only if they have the same
plain form, and working that out is only tested.

**Reading**
- Every subfolder of RECORDINGS is planned from its own description, unless it's hidden, excluded or
  a link. Nothing else is planned.
- A crop inherits every known take of the recordings that it was cut from, however many cuts away,
  and nothing else.
- A deleted, renamed or excluded recording still passes on the takes that the history has for it,
  until another recording has its name. An excluded one also passes on those in its description, and
  only those if it was tuned on.

**The plan,** with or without `--untangle`
- No chain of related recordings in the split has ends on different sides. Two crops that inherit
  the same take are related, even if the recordings between them are held out, deleted or excluded.
- A recording that was used for tuning stays there, as long as it's present and isn't excluded.
- Evaluation has no room, wearer or take that a build has recorded for tuning, even if that recording
  has since been edited, deleted or excluded. Nor does it have a take that the recording later turns
  out to be cut from.
- The evaluation that a build links has no room, wearer or take that a tuning recording's
  description gives, whether or not that recording is excluded.
- A recording in evaluation stays there, as long as it's present and isn't excluded or tuned on. But
  if it shares a room, wearer or take with tuning, past or present, it goes on neither side.
- A newcomer is held out only if it shares a room, wearer or take with each side.
- Each name that's given with `--tuned` is in the history that a build saves, and unless it's
  excluded, in tuning in the split that it links.
- A command decides on one plan, which uses no clock or outside randomness. The report that it
  prints is made from that plan, and a build links the same plan.

**Untangling**
- A plan with `--untangle N` holds out at most N more than the plan without it, has recordings on
  both sides, and gives evaluation a share within 5 points of its target. That's checked on every
  run, and unless it passes, no report is printed, no history is saved and OUT isn't touched.
- Once a build has saved a plan, planning the same recordings with the same takes leaves each one
  where it is, even without the option. That unchanged folders get the same takes again is only
  tested.

**Changed folders**
- If a changed folder is blamed for a withdrawal, no report is printed, no history is saved and OUT
  isn't touched. That check is never skipped.
- A folder is only blamed for a room, wearer or take that's new in its own description, and never if
  it's named with `--tuned`.
- Otherwise it's always blamed if it shares the new one with a recording that was found to be staying
  in evaluation. Finding those recordings, and following a new take to its sources, is only tested.
- **The check doesn't protect an evaluation recording that's excluded or moved away.** A change can
  go ahead meanwhile, and that recording is then withdrawn when it comes back.

**Long chains of cuts**
- If a chain is found to be too long, no takes are inherited, no report is printed, no history is
  saved and OUT isn't touched. That check is never skipped. Measuring the chains is only tested.

**The history**
- A build plans from the history and the targets in RECORDINGS, and only does without one if its
  file isn't there. The history's rooms, wearers and takes are put in plain form, and none is lost
  or added.
- It saves a history that has the whole plan and what each recording was cut from, forgets no
  placement, and puts no name on a side where the plan or `--tuned` didn't. The saved text reads
  back as that history. Only then does it start on the links.

**The folders**
- When a build exits with 0, each side of its OUT has a link to each recording that's planned for
  that side, and nothing else but hidden files. So an excluded recording has no link there.
- Even in a build that's cut short, each link that's made is a planned one, and none is made until
  the stale links on both sides are removed and synced.
- A preview writes no file. A build only saves the history, makes OUT and its two folders, and makes
  and removes links in those two. It only touches OUT after finding that it isn't inside RECORDINGS.

The proofs about files stop at the calls that the program makes. They trust Stet's libraries and
the disk to do what's asked, and suppose that no other program changes the folders meanwhile.

## What's only tested
- Parsing descriptions and targets, that every spelling of a name has the same plain form, and how
  the paths of the descriptions, the history and the links are put together.
- That the recordings' files are the same after a build, even one that's cut short, or whose OUT
  leads to them by a link, or that finds them in OUT/tuning.
- That a command is refused exactly when changed folders would cost an evaluation recording, and
  what it then says.
- That `"exclude"` is read as it's written, and what's said if every recording is excluded.
- That crashes and simultaneous builds leave no leak.
- That a build prints what its preview did, with up to thousands of groups.
- That a valid command succeeds, that a build refuses an OUT that the history doesn't account for,
  and that the history remembers no room, wearer or take beyond those that were tuned on.
- Which split is preferred without `--untangle`, including that the fewest are held out. It's
  compared with a plain version that tries every split of up to 12 newcomers, or of up to 7 groups.
  With up to 20 groups, its share is compared with every possible one. The search is tried on
  collections whose targets can be met.
- Everything that the report says.
- That `--untangle` finds an allowed split, and which one it prefers. With up to 12 newcomers, it's
  compared with a plain version that tries every split. With more, it's compared with the split
  without the option, and on collections of 600 from 10 sites, with every division by whole sites.

One test runs the whole command against a plain model of the rules, through random additions, crops,
edits, renames, deletions, spellings and uses of `--tuned`, and checks the links, the history and
any refusal at each build. Another does so with `--untangle` too, and a third with exclusions. A
fourth draws chains of cuts near the limit, and checks which are refused.

A build of 300,000 recordings takes about 15 seconds. Untangling 600 from 10 sites takes 1 to 4, and
100,000 from 100 sites about 5 more than without the option.
