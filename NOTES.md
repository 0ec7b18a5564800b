# Notes

## Open questions
- **Should renumbering be refused even if the evaluation folders would be withdrawn anyway?** It
  isn't, since a withdrawal that comes from editing an evaluation recording has to go ahead, and the
  changed folders then withdraw nothing more. But they now hold what used to be evaluated, so after
  a build, putting the names back doesn't undo it. That happens when a tuning folder and an
  unrelated evaluation one swap names, when unrelated recordings are renumbered, and when each
  `take` is its folder's old name. In the last case, renumbering 600 still loses all 120. To stop
  it, a changed folder could also be refused if it gains a take that an evaluation folder had at the
  last build. The history has those, but the owner has said that nothing else is refused.

## Rules that must always hold
1. No room, wearer or original take is on both sides, so related recordings never straddle the
   split, even when they're connected only through others.
2. A recording once used for tuning never enters evaluation. Nor does one that shares its room,
   wearer or take, even after it's been deleted, renamed or described differently.
3. A newcomer is held out only if it would join the two sides, and I'm told the connection.
4. New recordings never push an earlier one off its side, unless they reveal that it was cut from
   a take that's in tuning.
5. A preview changes nothing, and a build does what the preview showed.
6. A build never changes my recordings, and one that's cut short adds no leak and no link that the
   history doesn't know of.
7. Names that differ only in case, spacing or invisible characters are never on both sides, even if
   an older history has one of them.
8. A new description under a tuning recording's name never costs me an evaluation recording unless
   I've confirmed it with `--tuned`. The open question is about what counts as such a cost.
9. A command that's refused for a changed folder changes nothing.

## Other rules
- A recording's folder name counts as one of its takes. Unknown fields are ignored.
- A build saves an older history's rooms, wearers and takes in plain form. Sources whose names turn
  out to match become one, with the takes of them all.
- A recording inherits the takes of the one that it was cut from. If that one is deleted or renamed,
  they're the ones that the last build saw, until another recording takes its name.
- Loose files and hidden folders among the recordings are ignored. Links are skipped with a warning.
- The targets, the history and a description may be links, but not to outside RECORDINGS. A broken
  one stops the command.
- One unreadable description stops the command, and every such description is named.
- The history goes by folder name, so a renamed recording is a newcomer.
- Correcting a tuning recording's description adds to what's remembered, and removes nothing. So
  does learning what it was cut from, even after it's been deleted.
- "Would otherwise stay" means with the changed folders' new rooms, wearers and takes left out, and
  with all else as it is now, including `--tuned`. Each folder that would alone cause a withdrawal
  is to blame, but not one that only inherits another changed folder's new take.
- A folder whose name differs from a tuning one's only in case, spacing or invisible characters is a
  newcomer, and not a changed folder. The two are one take, so it can reveal a shared take.
- An evaluation recording whose edited description ties it to tuning is withdrawn, and goes on
  neither side.
- A newcomer that reveals that the two sides already share a take is treated like any other
  newcomer, and the evaluation recording is withdrawn.
- A held-out recording connects nothing. So two new wearers who only appear together in one may go
  to different sides.
- A deleted or withdrawn evaluation recording reserves nothing, so its relatives may go to tuning.
  If it comes back untainted, it returns to evaluation. It enters tuning only by `--tuned`.
- Held-out newcomers stay newcomers, and are considered again on every run. Where several join
  the sides only together, the fewest are held out. That isn't an error, so the exit code is 0.
- The targets describe evaluation, and tuning gets the rest. Those that can't be met are shown and
  not refused. If they name a condition that no recording has, or name them all and add up to less
  than 100, evaluation comes out smaller than was asked.
- Changing the targets only affects newcomers. Targets are whole percentages, and conditions that
  have none divide what's left in proportion to their numbers.
- The balance counts recordings and not their lengths, and a miss in a rare condition weighs more
  than one in a common condition. Neither side is left empty if that can be helped.
- A group is oversized if it's larger than the smaller side's target, rounded up. It's still placed
  whole.
- With no history and no `--tuned`, a collection that's all one group is reported and refused.
- Links are symbolic and absolute, and a build mends them after the recordings move. OUT can't be
  inside RECORDINGS.
- A build is refused if OUT/tuning or OUT/evaluation has anything but hidden files and links that
  the history accounts for.
- A build that's cut short may leave links missing. Running it again finishes the work.
