# Notes

## Open questions
- **If no share is within 5 points, is "the nearest" judged after rounding?** It's judged by the
  Balance table's points, and then exactly. So 30.1% beats 30.4% for a target of 20%, even with a
  worse balance.
- **Should a deleted or excluded recording be refused for its own long chain of cuts?** Only an
  excluded one that was tuned on is, since the others count as if their folders weren't there. Any
  of them counts as a step in another recording's chain.

## Rules that must always hold
1. No room, wearer or original take is on both sides, so related recordings never straddle the
   split, even when they're connected only through others.
2. A recording once used for tuning never enters evaluation. Nor does one that shares its room,
   wearer or take, even after it's been deleted, renamed or described differently.
3. A newcomer is held out only if it would join the two sides, and I'm told the connection.
4. New recordings never push an earlier one off its side, unless they reveal that it was cut from
   a take that's in tuning.
5. A preview changes nothing, and a build does what the preview showed.
6. A build never changes my recordings, and one that's cut short adds no leak and no link that the
   history doesn't know of.
7. Names that differ only in case, spacing or invisible characters are never on both sides, even if
   an older history has one of them. I, i, İ and ı differ only in case.
8. A new description under a tuning recording's name never costs me an evaluation recording unless
   I've confirmed it with `--tuned`. One that would be withdrawn anyway isn't such a cost.
9. A command that's refused for a changed folder, for too long a chain of cuts, for having no
   allowed split, or because every recording is excluded, changes nothing.
10. A command that succeeds with `--untangle N` holds out at most N more than it would without it,
    and evaluation's share is within 5 points of its target.
11. Untangling never moves or holds out a recording that was already placed or tuned on, and each
    one that it holds out is truly tied to both sides.
12. After an untangled build, building the same recordings without the option leaves every one where
    it is.
13. After a build, an excluded recording has no link on either side.
14. Within the exact limits, a split without `--untangle` misses its share by over 5 points only if
    no split that holds out as few, with recordings on both sides, comes nearer.
15. Evaluation never has a room, wearer or take that a tuning recording's description gives, whether
    or not that recording is excluded.

## Other rules
- A recording's folder name counts as one of its takes. Unknown fields are ignored.
- A build saves an older history's rooms, wearers and takes in plain form. Sources whose names turn
  out to match become one, with the takes of them all.
- A recording inherits the takes of the one that it was cut from. If that one is deleted or renamed,
  they're the ones that the last build saw, until another recording takes its name.
- Loose files and hidden folders among the recordings are ignored. Links are skipped with a warning.
- The targets, the history and a description may be links, but not to outside RECORDINGS. A broken
  one stops the command.
- One unreadable description stops the command, and every such description is named.
- `"exclude": null` is unreadable, like any other value but `true` and `false`.
- Unless it was tuned on, an excluded recording's rooms and wearers tie nothing. Its takes are added
  to what the history knows of its name, and can withdraw an evaluation recording by revealing a
  shared take. None is removed until the mark is taken off. They aren't used while a recording
  that's tuned on or isn't excluded has that name in another spelling.
- If every recording is excluded, the command is refused even with `--tuned`.
- The history goes by folder name, so a renamed recording is a newcomer.
- Correcting a tuning recording's description adds to what's remembered, and removes nothing. So
  does learning what it was cut from, even after it's been deleted.
- "Would otherwise stay" means with the changed folders' new rooms, wearers and takes left out, and
  with all else as it is now, including `--tuned`. Each folder that would alone cause a withdrawal
  is to blame, but not one that only inherits another changed folder's new take.
- Renumbering isn't refused for changed folders if the evaluation folders would be withdrawn anyway,
  as edited ones.
- Too long a chain of cuts is reported before any changed folder, and names the first such recording
  in order of name.
- A folder whose name differs from a tuning one's only in case, spacing or invisible characters is a
  newcomer, and not a changed folder. The two are one take, so it can reveal a shared take.
- An evaluation recording whose edited description ties it to tuning is withdrawn, and goes on
  neither side.
- A newcomer that reveals that the two sides already share a take is treated like any other
  newcomer, and the evaluation recording is withdrawn.
- A held-out recording connects nothing. So two new wearers who only appear together in one may go
  to different sides.
- A deleted or withdrawn evaluation recording reserves nothing, so its relatives may go to tuning.
  If it comes back untainted, it returns to evaluation. It enters tuning only by `--tuned`.
- Held-out newcomers stay newcomers, and are considered again on every run. Where several join
  the sides only together, the fewest are held out, unless `--untangle` allows more. That isn't an
  error, so the exit code is 0.
- For untangling too, what was once tuned on ties a newcomer to tuning, even if it's gone. But only
  recordings that are present count toward "recordings on both sides".
- Every row of the Balance table counts toward `--untangle`'s 10 points, even a condition that
  evaluation lacks, at the 0% that it shows.
- `--untangle 0` isn't the same as no option: it may choose another split, or refuse. N is written
  in digits alone, and may have up to 5,000 of them.
- A hold-out's chain may end at a recording that's named with `--tuned` in the same run. With no
  chain, its "first" room, wearer or take is in its description's order. Its folder's name and the
  takes that it inherits come last.
- The targets describe evaluation, and tuning gets the rest. Those that can't be met are shown and
  not refused. If they name a condition that no recording has, or name them all and add up to less
  than 100, evaluation leans toward the low end of its 5 points.
- Changing the targets only affects newcomers. Targets are whole percentages, and conditions that
  have none divide what's left in proportion to their numbers.
- The balance counts recordings and not their lengths, and a miss in a rare condition weighs more
  than one in a common condition.
- A group is oversized if it's larger than the smaller side's target, rounded up. It's still placed
  whole.
- With no history, no `--tuned` and no `--untangle`, a collection that's all one group is reported
  and refused, with a suggestion of `--untangle`.
- Links are symbolic and absolute, and a build mends them after the recordings move. OUT can't be
  inside RECORDINGS.
- A build is refused if OUT/tuning or OUT/evaluation has anything but hidden files and links that
  the history accounts for.
- A build that's cut short may leave links missing. Running it again finishes the work.
