# splitter

A headset team tunes its tracking on some recordings, and judges it on others. The results mislead
if the same room, wearer or original take is on both sides, which is called a leak.

This command divides your recordings into a tuning folder and an evaluation folder. It keeps related
recordings on the same side, and gives evaluation the share and the mix of lighting and motion that
you ask for, as nearly as it can. It remembers what was tuned on, so you can run it again as the
collection grows. The two folders hold links, and your recordings stay as they are.

It only knows what you tell it. So before you rely on a split, read
[the ways that it can still leak](#ways-that-it-can-still-leak).

## Making a split
Build the command in this folder, and put it on your PATH:

    stet release -o out/splitter
    export PATH="$PWD/out:$PATH"

Each recording is a folder with a short description, `recording.json`. In an empty folder, these
lines describe six recordings, ask for 30% of them to be evaluated, and split them:

    add() {  # ROOM WEARER LIGHTING MOTION
      mkdir -p "recordings/$1-$2"
      printf '{"room": "%s", "wearer": "%s", "take": "%s-%s", "lighting": "%s", "motion": "%s"}' \
        "$1" "$2" "$1" "$2" "$3" "$4" > "recordings/$1-$2/recording.json"
    }
    add lab ann dim fast; add lab amy bright slow; add yard amy bright fast
    add attic cy dim slow; add hall bob dim fast; add hall bea bright slow
    echo '{"evaluation": 30}' > recordings/split-targets.json
    splitter build recordings split

The build prints this report:

    New
      tuning: attic-cy
      tuning: lab-amy, lab-ann, yard-amy
      evaluation: hall-bea, hall-bob

    Balance
                       tuning       evaluation       target
      all recordings        4  67%           2  33%     30%
      lighting bright       2  50%           1  50%     50%
      lighting dim          2  50%           1  50%     50%
      motion fast           2  50%           1  50%     50%
      motion slow           2  50%           1  50%     50%

    Oversized groups
      lab-amy and 2 more, in tuning. The smaller side has room for 2.
        2 share room "lab"
        2 share wearer "amy"

    6 recordings: 4 for tuning and 2 for evaluation in 3 groups, and 0 held out.

Now `split/tuning` and `split/evaluation` have a link to each of their recordings. The lab and Amy
tie three recordings into one *group*, which has to stay on one side. The report calls that group
oversized, since it wouldn't fit in evaluation.

Suppose that Bob then records in the lab. A preview shows what the next build would do, and changes
nothing:

    add lab bob dim slow
    splitter preview recordings

Bob is in evaluation and the lab is in tuning, so the new recording would leak on either side. It's
*held out*, which means that it goes on neither, and the report ends by saying why:

    Held out
      lab-bob would join the two sides:
        it shares room "lab" with lab-amy, which is in tuning
        it shares wearer "bob" with hall-bob, which is in evaluation

    7 recordings: 4 for tuning and 2 for evaluation in 3 groups, and 1 held out.

Run `build` again whenever the recordings change. **Back up `recordings/split-history.json` with the
recordings,** since it's the only record of what was tuned on.

## Ways that it can still leak
A *crop* is a recording that was cut from another, which is its *source*.
- **A take is misspelled, or its source is deleted before a build has seen it.** A take needn't name
  a known recording, so the crop silently loses its tie. Check the spelling, and build before you
  delete a source.
- **A source is moved out to get past the refusal of one group,** as that refusal advises. If no
  build has saved the source, that cuts its crops' tie. Exclude it instead, which doesn't.
- **A source's name is reused.** A crop loses its source's takes if the source is deleted, renamed
  or excluded, and another recording has that name in any spelling. Don't reuse the name of a
  recording that has crops.
- **One recording is inside another's folder.** It isn't read, and is linked with the outer one.
  Give each recording its own folder, beside the others.
- **The history is lost.** If the output folder is new or empty, a build starts afresh without
  asking, and may evaluate what was tuned on. Restore the history from your backup first.
- **An older history is restored.** A deleted tuning recording that it lacks can't be named with
  `--tuned`, so its room and wearer can be evaluated. Back up the history after every build.
- **There's a second output folder.** A build updates only the one that it's given, so another may
  still have evaluation links to what's since been tuned on. Keep one, or build each again before
  you use it.

## Commands
    splitter preview RECORDINGS      # shows the split, and changes nothing
    splitter build RECORDINGS OUT    # records it, and fills OUT/tuning and OUT/evaluation with links

Both take `--tuned NAME` and `--untangle N`, which are described below. They exit with 1 if they
refuse or fail, and with 2 for a wrong command line. If a first split would be all one group, it's
reported and refused, with a suggestion of `--untangle`.

## Describing recordings
Each subfolder of RECORDINGS is one recording, and has a `recording.json` with these five fields:

    {"room": "lab", "wearer": "ann", "take": "lab-ann", "lighting": "dim", "motion": "fast"}

Any other subfolder that isn't hidden, such as a disk's `lost+found`, stops every command.

`take` names the original take, or the recording that this one was cut from. A recording's folder
name counts as one of its takes too, and a crop inherits all the takes of its source. `room`,
`wearer` and `take` may each be a list. Recordings that share any of them are related. Unknown
fields are ignored.

Rooms, wearers, takes, lightings and motions are matched and shown in a plain form, whether they
come from a description, the targets or the history. Case, outer spaces and invisible characters
(Unicode's default ignorable ones) are ignored, and each run of white space counts as one space. I,
i, İ and ı are one letter, shown as i. "lab a", "lab-a" and "laba" still differ. So do ' and ’,
which makes O'Neil and O’Neil two wearers. A description with a blank name is refused. A folder's
name is matched that way as a take, but is shown, linked and remembered exactly as it is.

## The history
Builds remember what they've placed, and what each recording was cut from, in
`RECORDINGS/split-history.json`. A recording that no build has put on a side is a *newcomer*, and
only newcomers are given a side. The history goes by folder name, so a renamed recording is a
newcomer too.

What was tuned on stays in tuning for good. Correcting its description adds to what's remembered,
and removes nothing. If a recording in evaluation turns out to share a room, wearer or take with
tuning, it's *withdrawn*, and goes on neither side.

If you've tuned on a recording that no build put in tuning, say so once, with
`splitter build RECORDINGS OUT --tuned NAME`. Tuning can't be undone, so preview first.

## Targets, and how a split is chosen
By default, evaluation gets 20% of the recordings, in the same mix as the whole collection. To
change that, add `RECORDINGS/split-targets.json`. This asks for 30%, of which half should be dim and
two fifths fast:

    {"evaluation": 30, "lighting": {"dim": 50}, "motion": {"fast": 40}}

Without `--untangle`, it prefers a split with, in this order:
1. the fewest newcomers held out;
2. recordings on both sides;
3. a share for evaluation within 5 points of its target, as rounded in the Balance table, or else
   the nearest share;
4. the best balance, which is how near the counts in that table come to their targets.

The choice is exact with up to 12 newcomers, or with up to 20 groups to place and nothing to hold
out. **Beyond that it searches, and may miss the best share or balance,** though it still holds out
the fewest.

## Excluding a bad recording
To keep a recording out of the results without moving its folder, add `"exclude": true`:

    {"room": "lab", "wearer": "bob", "take": "lab-bob", "lighting": "dim", "motion": "slow",
     "exclude": true}

The five usual fields are still required. `false` is the same as no field, and any other value is
refused. Write it in lower case, since `"Exclude"` is an unknown field, and is ignored.

An excluded recording counts as if its folder weren't there: it's on neither side, a build removes
its link, and it isn't counted anywhere. Take the mark off, and it's like a folder that has been put
back. The report lists each one, just before the balance:

    Excluded
      dock-di
      lab-bob

If every recording is excluded, the command exits with 1, prints no report and changes nothing,
even with `--tuned`.

**Excluding doesn't hide what was tuned on.** An excluded tuning recording's description counts like
any other's: its relatives stay out of evaluation, corrections are remembered, and a changed folder
is refused. `--tuned` accepts any excluded recording, which stays unlinked and uncounted. The report
explains a tie to one as it does a tie to a deleted one.

**A crop of an excluded recording still has that one's takes,** even if no build saw it before it
was marked, since it's the same footage.

## Untangling oversized groups
A few visits between sites can tie a whole collection together, so that evaluation can't get its
share. `--untangle N` lets `preview` and `build` hold out up to N more newcomers than they otherwise
would. It works on first builds and later batches, and with `--tuned`.

To go on with the example, Ann visits a new site, which would take all of it into tuning:

    add dock di dim fast; add dock dan bright slow; add dock ann dim slow
    echo '{"evaluation": 50}' > recordings/split-targets.json
    splitter preview recordings --untangle 3

That preview puts dock-dan and dock-di in evaluation, and ends:

    Held out
      dock-ann would join the two sides:
        it shares wearer "ann" with lab-ann, which is in tuning
        it shares room "dock" with dock-dan, which is in evaluation
      lab-bob would join the two sides:
        it shares room "lab" with lab-amy, which is in tuning
        it shares wearer "bob" with hall-bob, which is in evaluation

    Untangling
      Held out 1 more, of 3 allowed. Evaluation goes from 22% to 50%.

    10 recordings: 4 for tuning and 4 for evaluation in 4 groups, and 2 held out.

A split is allowed if it stays within N, has recordings on both sides, and gives evaluation a share
within 5 points of its target. Nothing that was placed before moves, and each held-out newcomer has
to share a room, wearer or take with each side. Of the allowed splits it prefers, in this order:
1. one where every lighting and motion in evaluation is within 10 points of its target;
2. the fewest held out;
3. the best balance.

Points are those between the rounded percentages in the Balance table. Since the mix comes first, a
large N may be spent on it, so preview before you build. If no allowed split is found, the command
exits with 1, prints no report and changes nothing. Give a larger N, set another target, or leave
the option out. Later builds don't need the option to keep an untangled split.

With up to 12 newcomers, the choice is exact. **With more, it searches, and may miss the best
split,** or find none though there is one. But if the split without the option is allowed, it never
does worse than that.

## When a tuning folder changes
A folder is *changed* if the history has its name for tuning, and its own description gives a room,
wearer or take that the history doesn't have for that name. If changed folders would withdraw a
recording that would otherwise stay in evaluation, `preview` and `build` refuse, print no report and
change nothing. For each folder that's to blame, they name what's new and a recording that it would
withdraw. Then either:
- rename the folder, if it's a different recording, or
- give `--tuned NAME`, if it's the one that was tuned on. That withdraws the recording for good.

A change that withdraws nothing goes ahead. So does a withdrawal that comes from editing an
evaluation recording, or from a newcomer revealing a shared take.

**This check doesn't protect an evaluation recording that's excluded or moved away.** A change can
go ahead meanwhile, and that recording is then withdrawn when it comes back.

**Don't renumber or swap folders,** since the history goes by their names. If that leaves the
evaluation folders holding recordings that are tied to tuning, it counts as editing them, so a build
can go ahead and lose them for good. If a preview shows withdrawals that you don't expect, put the
names back before you build.

Where takes are folders' names, renumbering also makes each recording look like a crop of the next.
So **a recording may inherit a take by way of at most 100 others,** counting the shortest way, and
any that are excluded or deleted. Beyond that, `preview` and `build` name one such recording, exit
with 1, print no report and change nothing. Put the names back, or give the original take.

## What's proved
The rules in this section are proved for any input. But they go by what the descriptions and the
history say, so **none of them rules out [the leaks above](#ways-that-it-can-still-leak).** Two
names count as the same only if they have the same plain form, and working that out is only tested.

**The two sides are kept apart,** with or without `--untangle`.
- Related recordings are never on different sides, even if they're related only through others in
  the split. Two crops that inherit the same take are related, even if the recordings between them
  are held out, deleted or excluded.
- A recording that was used for tuning stays there, as long as it's present and isn't excluded.
- Evaluation has no room, wearer or take that a build has recorded for tuning, even if that
  recording has since been edited, deleted or excluded. Nor does it have a take that the recording
  later turns out to be cut from.
- The evaluation that a build links has no room, wearer or take that a tuning recording's
  description gives, whether or not that recording is excluded.
- Each name that you give with `--tuned` is in the history that a build saves. Unless it's excluded,
  it's linked in tuning.

**Nothing is left out without a reason.**
- Every subfolder of RECORDINGS takes part, with its own description, unless it's hidden, excluded
  or a link. Nothing else does.
- A recording in evaluation stays there, as long as it's present and isn't excluded or tuned on. But
  if it shares a room, wearer or take with tuning, past or present, it goes on neither side.
- A newcomer is held out only if it shares a room, wearer or take with each side.

**Crops keep their takes.**
- A crop inherits every known take of the recordings that it was cut from, however many cuts away,
  and nothing else.
- A deleted or renamed recording still passes on the takes that the history has for it, until
  another recording has its name. An excluded one passes on those and the ones in its description,
  or just the ones in its description if it was tuned on.
- If a chain of cuts is found to be too long, no report is printed, no history is saved and OUT
  isn't touched. That check is never skipped, and comes before any take is inherited. Measuring the
  chains is only tested.

**Untangling stays within what you allow.**
- A split with `--untangle N` holds out at most N more than the split without it, has recordings on
  both sides, and gives evaluation a share within 5 points of its target. That's checked on every
  run, and unless it passes, no report is printed, no history is saved and OUT isn't touched.
- Once a build has saved a split, splitting the same recordings with the same takes leaves each one
  where it is, even without the option. That unchanged folders get the same takes again is only
  tested.

**Changed folders are checked.**
- If a changed folder is blamed for a withdrawal, no report is printed, no history is saved and OUT
  isn't touched. That check is never skipped.
- A folder is only blamed for a room, wearer or take that's new in its own description, and never if
  it's named with `--tuned`.
- Otherwise it's always blamed if it shares the new one with a recording that was found to be
  staying in evaluation. Finding those recordings, and following a new take to its sources, is only
  tested.

**The history forgets no placement.**
- A command uses the history and the targets in RECORDINGS, and only does without one if its file
  isn't there. The history's rooms, wearers and takes are put in plain form, and none is lost or
  added.
- A build saves a history that has the whole split and what each recording was cut from. It forgets
  no placement, and puts no name on a side where the split or `--tuned` didn't. The saved file reads
  back as that history. Only then does the build start on the links.

**The report and the links show the same split.**
- A command chooses one split, with no use of the clock or of outside randomness. Its report is made
  from that split, and a build links the same one.
- When a build exits with 0, each side of OUT has a link to each of that side's recordings, and
  nothing else but hidden files. So an excluded recording has no link there.
- Even a build that's cut short makes only links that belong in its split. It makes none until the
  outdated links on both sides are removed, and that's safely on the disk.
- A preview writes no file. A build only saves the history, makes OUT and its two folders, and makes
  and removes links in those two. It only touches OUT after finding that it isn't inside RECORDINGS.

The proofs about files cover what the program asks for. They trust Stet's libraries and the disk to
do it, and suppose that no other program changes the folders meanwhile.

## What's only tested
These are tried on many examples, and aren't proved:
- Descriptions and targets are read as they're written, including `"exclude"`, and every spelling of
  a name has the same plain form.
- The paths of the descriptions, the history and the links are put together rightly.
- Your recordings are the same after a build. That includes one that's cut short, one whose OUT
  leads to them by a link, and one that finds them in OUT/tuning.
- Crashes and simultaneous builds leave no leak.
- A build prints what its preview did, with up to thousands of groups.
- The report and the refusals say the right things, and a valid command succeeds.
- A command is refused exactly when changed folders would cost an evaluation recording.
- A build refuses an OUT that the history doesn't account for.
- The history remembers no room, wearer or take for tuning beyond those that were tuned on.
- Without `--untangle`, the preferred split is chosen, and the fewest are held out. It's compared
  with a slow, plain version that tries every split of up to 12 newcomers, or of up to 7 groups.
  With up to 20 groups, its share is compared with every possible one. The search is tried on
  collections whose targets can be met.
- `--untangle` finds an allowed split, and the preferred one. With up to 12 newcomers, it's compared
  with a plain version that tries every split. With more, it's compared with the split without the
  option, and on collections of 600 from 10 sites, with every division by whole sites.

One test runs the whole command against a plain model of the rules, through random additions, crops,
edits, renames, deletions, spellings and uses of `--tuned`, and checks the links, the history and
any refusal at each build. Another does so with `--untangle` too, and a third with exclusions. A
fourth draws chains of cuts near the limit, and checks which are refused.

## Speed
A build of 300,000 recordings takes about 15 seconds. Untangling 600 recordings from 10 sites takes
1 to 4 seconds, and untangling 100,000 from 100 sites adds about 5.

## Reading the code
Start at `src/main.stet`, which has the command and then what's proved of it. It reads the folder
(`collection`), gets the recordings ready (`intake`), chooses the sides (`untangling` and `plan`),
and writes the report (`report`) and the links (`links`). The top of `src/tangle.stet` explains the
two searches. The tests of the whole command are in `src/command/`, by subject. NOTES.md has the
rules that must always hold, and some finer points that this page leaves out.
