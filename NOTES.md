# Notes

## Open questions
- **Should a renumbering be refused when it also taints every evaluation folder that it affects?**
  It isn't, since a withdrawal that comes from editing an evaluation recording goes ahead, and the
  changed folders then withdraw nothing more. But they now hold what used to be evaluated, so
  renaming everything back after a build doesn't undo it. That happens when a tuning folder and an
  unrelated evaluation one swap names, when unrelated recordings are renumbered, and when each
  `take` is its folder's old name. In the last case, renumbering 600 still loses all 120. To stop
  it, a changed folder could be refused if it gains a take that an evaluation folder had at the last
  build. The history has those, but that refuses more than the owner has asked for.
- **Whose mix do the "target shares" describe?** Every recording that can be placed is placed, so
  both sides can't match a mix that the collection doesn't have. The targets describe evaluation,
  and tuning gets the rest. With no targets, both sides get the collection's own mix.
- **What if an edited description ties an evaluation recording to tuning?** The spec only covers
  newcomers. Such a recording is withdrawn from evaluation, and goes on neither side.
- **What if a newcomer reveals that the two sides already share a take?** That happens when it's the
  missing step between a crop on one side and its original on the other. Holding it out would only
  hide the leak, so it's treated like any other newcomer, and the evaluation recording is withdrawn.
- **Does a held-out recording still connect others?** No. If it did, holding it out would mend
  nothing. Only recordings on a side, and those once used for tuning, form connections. So two new
  wearers who only appear together in a held-out recording may go to different sides.
- **Should a build be refused if a take names no known recording?** It isn't, since that's how an
  original take is named. So a crop loses its tie to the original if its take is misspelled, or if
  its source is deleted before any build has seen it, even though a preview has. To close this,
  descriptions would have to say which takes are recordings.
- **Should a first build have to be asked for?** It needn't be. So if the history is lost and OUT is
  new or empty, a build starts afresh, and may evaluate what was tuned on.
- **Should a build update the OUTs of earlier builds?** It only updates the one that it's given, so
  another may still have an evaluation link to what's since been tuned on. The history would have
  to remember them.
- **Should targets that no split can meet be refused?** They're only shown in the report. If they
  name a condition that no recording has, or name them all and add up to less than 100, evaluation
  comes out smaller than was asked.

## Rules that must always hold
1. No room, wearer or original take is on both sides, so related recordings never straddle the
   split, even when they're connected only through others.
2. A recording once used for tuning never enters evaluation. Nor does one that shares its room,
   wearer or take, even after it's been deleted, renamed or described differently.
3. A newcomer is held out only if it would join the two sides, and I'm told the connection.
4. New recordings never push an earlier one off its side, unless they reveal that it was cut from
   a take that's in tuning.
5. A preview changes nothing, and a build does what the preview showed.
6. A build never changes my recordings, and one that's cut short adds no leak and no link that the
   history doesn't know of.
7. Names that differ only in case, spacing or invisible characters are never on both sides, even if
   an older history has one of them.
8. A new description under a tuning recording's name never costs me an evaluation recording unless
   I've confirmed it with `--tuned`. That's one that would otherwise stay in evaluation.
9. A command that's refused for a changed folder changes nothing.

## Other rules
- A recording's folder name counts as one of its takes. Unknown fields are ignored.
- A build saves an older history's rooms, wearers and takes in plain form. Sources whose names turn
  out to match become one, with the takes of them all.
- A recording inherits the takes of the one that it was cut from. If that one is deleted or renamed,
  they're the ones that the last build saw, until another recording takes its name.
- Loose files and hidden folders among the recordings are ignored. Links are skipped with a warning.
- The targets, the history and a description may be links, but not to outside RECORDINGS. A broken
  one stops the command.
- One unreadable description stops the command, and every such description is named.
- The history goes by folder name, so a renamed recording is a newcomer.
- Correcting a tuning recording's description adds to what's remembered, and removes nothing. So
  does learning what it was cut from, even after it's been deleted.
- "Would otherwise stay" means with the changed folders' new rooms, wearers and takes left out, and
  with all else as it is now, including `--tuned`. Each folder that would alone cause a withdrawal
  is to blame, but not one that only inherits another changed folder's new take.
- A folder whose name differs from a tuning one's only in case, spacing or invisible characters is a
  newcomer, and not a changed folder. The two are one take, so it can reveal a shared take.
- A deleted or withdrawn evaluation recording reserves nothing, so its relatives may go to tuning.
  If it comes back untainted, it returns to evaluation. It enters tuning only by `--tuned`.
- Held-out newcomers stay newcomers, and are considered again on every run. Where several join
  the sides only together, the fewest are held out. That isn't an error, so the exit code is 0.
- Changing the targets only affects newcomers. Targets are whole percentages, and conditions that
  have none divide what's left in proportion to their numbers.
- The balance counts recordings and not their lengths, and a miss in a rare condition weighs more
  than one in a common condition. Neither side is left empty if that can be helped.
- A group is oversized if it's larger than the smaller side's target, rounded up. It's still placed
  whole.
- With no history and no `--tuned`, a collection that's all one group is reported and refused.
- Links are symbolic and absolute, and a build mends them after the recordings move. OUT can't be
  inside RECORDINGS.
- A build is refused if OUT/tuning or OUT/evaluation has anything but hidden files and links that
  the history accounts for.
- A build that's cut short may leave links missing. Running it again finishes the work.
