# Notes

## Rules that must always hold
1. No room, wearer or original take is on both sides, so related recordings never straddle the
   split, even when they're connected only through others. Names that differ only in case, spacing
   or invisible characters are one name, even in an older history. I, i, İ and ı differ only in
   case.
2. A recording once used for tuning never enters evaluation. Nor does one that shares a room, wearer
   or take that its description gives or once gave, even after it's been excluded, deleted, renamed
   or described differently.
3. A newcomer is held out only if it's truly tied to both sides, with or without `--untangle`, and
   the report gives the connection.
4. New recordings never push an earlier one off its side, unless they reveal that it was cut from a
   take that's in tuning. Untangling never moves or holds out one that was placed or tuned on, and
   after an untangled build, building the same recordings without the option moves none.
5. A build does what its preview showed. A preview changes nothing, and nor does a command that's
   refused for a changed folder, for too long a chain of cuts, for having no allowed split, or
   because every recording is excluded.
6. A build never changes the recordings, and one that's cut short adds no leak and no link that the
   history doesn't know of.
7. A new description under a tuning recording's name never costs an evaluation recording unless the
   user has confirmed it with `--tuned`. One that would be withdrawn anyway isn't such a cost. This
   rule doesn't protect an evaluation recording that's excluded or moved away.
8. After a build, an excluded recording has no link on either side.
9. A command that succeeds with `--untangle N` holds out at most N more than it would without it,
   and evaluation's share is within 5 points of its target.
10. Where README.md calls the choice exact, a split without `--untangle` misses its share by over 5
    points only if no split that holds out as few, with recordings on both sides, comes nearer.

## Other rules
**Reading**
- Loose files and hidden folders among the recordings are ignored. Links are skipped with a warning.
- The targets, the history and a description may be links, but not to outside RECORDINGS. A broken
  one stops the command.
- One unreadable description stops the command, and every such description is named.

**The history**
- A build saves an older history's rooms, wearers and takes in plain form. Sources whose names turn
  out to match become one, with the takes of them all.
- A deleted or withdrawn evaluation recording reserves nothing, so its relatives may go to tuning.
  If it comes back with no tie to tuning, it returns to evaluation. It enters tuning only by
  `--tuned`.
- Unless it was tuned on, an excluded recording's rooms and wearers tie nothing. Its takes are added
  to what the history knows of its name, and can withdraw an evaluation recording by revealing a
  shared take. None is removed until the mark is taken off. They aren't used while a recording
  that's tuned on or isn't excluded has that name in another spelling.

**Refusals**
- For changed folders, "would otherwise stay" means with their new rooms, wearers and takes left
  out, and with all else as it is now, including `--tuned`. Each folder that would alone cause a
  withdrawal is to blame, but not one that only inherits another changed folder's new take.
- A folder whose name differs from a tuning one's only in case, spacing or invisible characters is a
  newcomer, and not a changed folder. The two are one take, so it can reveal a shared take.
- Too long a chain of cuts is reported before any changed folder, and names the first such recording
  in order of name.
- A deleted recording isn't refused for its own long chain of cuts, and nor is an excluded one,
  unless it was tuned on.
- A collection that's all one group is refused only if there's no history, no `--tuned` and no
  `--untangle`.

**Choosing**
- If no share is within 5 points, "the nearest" goes by the Balance table's points, and then by the
  exact distance. So 30.1% beats 30.4% for a target of 20%, even with a worse balance.
- The balance counts recordings and not their lengths, and a miss in a rare condition weighs more
  than one in a common condition.
- Targets are whole percentages, and conditions that have none divide what's left in proportion to
  their numbers. Changing the targets only affects newcomers.
- The targets describe evaluation, and tuning gets the rest. Those that can't be met are shown and
  not refused. If they name a condition that no recording has, or name them all and add up to less
  than 100, evaluation leans toward the low end of its 5 points.
- A held-out recording connects nothing. So two new wearers who only appear together in one may go
  to different sides.
- Held-out newcomers stay newcomers, and are considered again on every run. Holding one out isn't an
  error, so the exit code is 0.

**Untangling**
- What was once tuned on ties a newcomer to tuning, even if it's gone. But only recordings that are
  present count toward "recordings on both sides".
- Every row of the Balance table counts toward the 10 points, even a condition that evaluation
  lacks, at the 0% that it shows.
- `--untangle 0` isn't the same as no option: it may choose another split, or refuse. N is written
  in digits alone, and may have up to 5,000 of them.

**The report**
- A group is oversized if it's larger than the smaller side's target, rounded up. It's still placed
  whole.
- A hold-out's connection may end at a recording that's named with `--tuned` in the same run. If no
  chain leads to an earlier recording, the report gives its first room, wearer or take that a
  newcomer on that side has. That goes by its description's order, with its folder's name and the
  takes that it inherits last.

**The links**
- Links are symbolic and absolute, and a build mends them after the recordings move. OUT can't be
  inside RECORDINGS.
- A build is refused if OUT/tuning or OUT/evaluation has anything but hidden files and links that
  the history accounts for.
- A build that's cut short may leave links missing. Running it again finishes the work.
