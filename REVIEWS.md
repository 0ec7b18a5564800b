# Reviews

## 2027-01-07, at c767667
Two bugs were found. Below, `add` is this, and each case starts in an empty folder:

    add() {  # NAME ROOM WEARER TAKE [EXCLUDE]
      mkdir -p "R/$1"
      printf '{"room": "%s", "wearer": "%s", "take": "%s", "exclude": %s,
        "lighting": "dim", "motion": "fast"}' "$2" "$3" "$4" "${5:-false}" > "R/$1/recording.json"
    }
    start() {  # leaves t in tuning, and e in evaluation
      add t lab ann take-t; add e hall bob take-e; splitter build R OUT --tuned t
    }

### Bug 1: unrelated new sites all go to one side, however far that is from the target
Ann from tuning and Bob from evaluation each visit two new sites once:

    start; echo '{"evaluation": 50}' > R/split-targets.json
    for s in a b; do
      add $s-ann room-$s ann $s-ann; add $s-bob room-$s bob $s-bob
      for i in $(seq 20); do add $s$i room-$s wearer-$s $s$i; done
    done
    splitter build R OUT

- **Right:** 22 for tuning and 22 for evaluation, with a-ann and b-bob held out, or the reverse.
  That meets the target exactly, and holds out the fewest. SPEC.md has the groups approach their
  targets, and README.md says that every split of up to 20 groups is tried.
- **Seen:** "1 for tuning and 43 for evaluation in 2 groups, and 2 held out", and exit code 0. That's
  98% for a target of 50%. The report blames an oversized group that its own choice made.
- With five such sites and no targets file, it's 106 and 1 (1% for a target of 20%), where 85 and 22
  hold out as few.
- `--untangle 0` finds the right split in both cases, but only before the build, which is for good.

### Bug 2: a Turkish name in two cases is on both sides

    add a lab Işık take-a; add b hall IŞIK take-b; splitter build R OUT

- **Right:** these are one wearer, so it's refused as one group. IŞIK is Işık in capitals, and by
  rule 7 of NOTES.md, names that differ only in case are never on both sides.
- **Seen:** a is in evaluation and b in tuning, with exit code 0 and no warning. So are "İpek" and
  "ipek".

### Gaps for the owner to decide
Each was seen, and each case follows `start`. The program does as README.md or NOTES.md says.

These leak, with exit code 0 and no warning:
1. **A source's name is reused.** `add mid hall ann take-t; add crop hall bob mid`, and a build holds
   out both. Rename mid to mid-bad, `add mid dock di other`, and build: crop is now evaluated, though
   its footage is in tuning. A withdrawn crop returns in the same way. So too, a crop of an excluded
   "Clip" loses its tie if there's a "clip". README.md didn't list this among its ways to leak.
2. **An excluded recording was tuned on by hand.** After `add x hall bob take-e true`, `--tuned x` is
   refused with "no recording has that name", and a build without it keeps e in evaluation. Nothing
   says to take the mark off first. If OUT/tuning has a link to x, the build even advises `--tuned`.
3. **An excluded tuning recording is corrected.** After `add t hall ann take-t true`, e stays in
   evaluation, though the hall was tuned on. This is open in NOTES.md.
4. **One recording is inside another.** After `add e/crop lab ann take-t`, its description is never
   read, even if it's excluded, and OUT/evaluation/e/crop leads to tuning's footage.
5. The three that the owner has settled still happen: a misspelled take, a lost history with a new
   OUT, and a second OUT.

These lose e from evaluation for good, without `--tuned` for a changed folder:

6. **A tuning folder changes while e is excluded.** Exclude e, `add t hall ann take-t`, and build.
   Nothing is refused or reported, and e is withdrawn once its mark is off. Rule 8 has no such
   exception. `add n hall ann take-n` does the same, where n would otherwise have been held out.
7. **A take is corrected while its recording is excluded.** `add x dock di take-e true`, build, and
   correct the take to take-x. The wrong one still counts, so `add c yard cy x` and `--tuned c`
   withdraw e for a take that only e's description has.
8. **An excluded newcomer reveals a take.** If t's take is x, `add x dock di take-e true` withdraws e,
   though the ticket says that it ties no others together. Correcting or deleting x doesn't bring e
   back. This is open in NOTES.md.
9. Swapping the names of t and e, and building, as the owner has settled.

Smaller:
- `"Exclude": true` is an unknown field, so the bad recording stays in evaluation without a word.
- `"exclude": null` is refused with `"exclude": is needed`, though the field is optional.
- "O'Neil" and "O’Neil" are two wearers, and go to different sides.

### What else was tried, with no bug found
- 13,581 previews and builds of small collections, with crops, deletions, exclusions, targets,
  `--tuned` and `--untangle`, against a new model that tries every split. It checked the links, the
  fewest hold-outs, their explanations and untangling's choice, but not the balance without it.
- 200 collections of 600 from 10 sites against every division by site, and 150 with 25 to 100 groups
  and a known perfect split.
- Letters in upper case, lower case, composed and decomposed, through a saved history. Folder names
  with newlines, invalid UTF-8 or 255 bytes. Repeated keys, and a byte-order mark.
- A history that's cut short. Links for the history, targets, descriptions, RECORDINGS and the sides.
  OUT inside RECORDINGS by several routes, OUT as the input, eight builds at once, and killed builds.
- 100,000 recordings in several shapes, 1,000 lightings, 20,000 uses of `--tuned`, chains of 1,000
  crops, and a recording cut from 2,000. None took more than 8 seconds.
- README.md's example.
