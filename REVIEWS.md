# Reviews

## 2027-01-07, at c767667
Two bugs were found. Below, `add` is this, and each case starts in an empty folder:

    add() {  # NAME ROOM WEARER TAKE [EXCLUDE]
      mkdir -p "R/$1"
      printf '{"room": "%s", "wearer": "%s", "take": "%s", "exclude": %s,
        "lighting": "dim", "motion": "fast"}' "$2" "$3" "$4" "${5:-false}" > "R/$1/recording.json"
    }
    start() {  # leaves t in tuning, and e in evaluation
      add t lab ann take-t; add e hall bob take-e; splitter build R OUT --tuned t
    }

### Bug 1: unrelated new sites all go to one side, however far that is from the target
Ann from tuning and Bob from evaluation each visit two new sites once:

    start; echo '{"evaluation": 50}' > R/split-targets.json
    for s in a b; do
      add $s-ann room-$s ann $s-ann; add $s-bob room-$s bob $s-bob
      for i in $(seq 20); do add $s$i room-$s wearer-$s $s$i; done
    done
    splitter build R OUT

- **Right:** 22 for tuning and 22 for evaluation, with a-ann and b-bob held out, or the reverse.
  That meets the target exactly, and holds out the fewest. SPEC.md has the groups approach their
  targets, and README.md says that every split of up to 20 groups is tried.
- **Seen:** "1 for tuning and 43 for evaluation in 2 groups, and 2 held out", and exit code 0. That's
  98% for a target of 50%. The report blames an oversized group that its own choice made.
- With five such sites and no targets file, it's 106 and 1 (1% for a target of 20%), where 85 and 22
  hold out as few.
- `--untangle 0` finds the right split in both cases, but only before the build, which is for good.

### Bug 2: a Turkish name in two cases is on both sides

    add a lab Işık take-a; add b hall IŞIK take-b; splitter build R OUT

- **Right:** these are one wearer, so it's refused as one group. IŞIK is Işık in capitals, and by
  rule 7 of NOTES.md, names that differ only in case are never on both sides.
- **Seen:** a is in evaluation and b in tuning, with exit code 0 and no warning. So are "İpek" and
  "ipek".

### Gaps for the owner to decide
Each was seen, and each case follows `start`. The program does as README.md or NOTES.md says.

These leak, with exit code 0 and no warning:
1. **A source's name is reused.** `add mid hall ann take-t; add crop hall bob mid`, and a build holds
   out both. Rename mid to mid-bad, `add mid dock di other`, and build: crop is now evaluated, though
   its footage is in tuning. A withdrawn crop returns in the same way. So too, a crop of an excluded
   "Clip" loses its tie if there's a "clip". README.md didn't list this among its ways to leak.
2. **An excluded recording was tuned on by hand.** After `add x hall bob take-e true`, `--tuned x` is
   refused with "no recording has that name", and a build without it keeps e in evaluation. Nothing
   says to take the mark off first. If OUT/tuning has a link to x, the build even advises `--tuned`.
3. **An excluded tuning recording is corrected.** After `add t hall ann take-t true`, e stays in
   evaluation, though the hall was tuned on. This is open in NOTES.md.
4. **One recording is inside another.** After `add e/crop lab ann take-t`, its description is never
   read, even if it's excluded, and OUT/evaluation/e/crop leads to tuning's footage.
5. The three that the owner has settled still happen: a misspelled take, a lost history with a new
   OUT, and a second OUT.

These lose e from evaluation for good, without `--tuned` for a changed folder:

6. **A tuning folder changes while e is excluded.** Exclude e, `add t hall ann take-t`, and build.
   Nothing is refused or reported, and e is withdrawn once its mark is off. Rule 8 has no such
   exception. `add n hall ann take-n` does the same, where n would otherwise have been held out.
7. **A take is corrected while its recording is excluded.** `add x dock di take-e true`, build, and
   correct the take to take-x. The wrong one still counts, so `add c yard cy x` and `--tuned c`
   withdraw e for a take that only e's description has.
8. **An excluded newcomer reveals a take.** If t's take is x, `add x dock di take-e true` withdraws e,
   though the ticket says that it ties no others together. Correcting or deleting x doesn't bring e
   back. This is open in NOTES.md.
9. Swapping the names of t and e, and building, as the owner has settled.

Smaller:
- `"Exclude": true` is an unknown field, so the bad recording stays in evaluation without a word.
- `"exclude": null` is refused with `"exclude": is needed`, though the field is optional.
- "O'Neil" and "O’Neil" are two wearers, and go to different sides.

### What else was tried, with no bug found
- 13,581 previews and builds of small collections, with crops, deletions, exclusions, targets,
  `--tuned` and `--untangle`, against a new model that tries every split. It checked the links, the
  fewest hold-outs, their explanations and untangling's choice, but not the balance without it.
- 200 collections of 600 from 10 sites against every division by site, and 150 with 25 to 100 groups
  and a known perfect split.
- Letters in upper case, lower case, composed and decomposed, through a saved history. Folder names
  with newlines, invalid UTF-8 or 255 bytes. Repeated keys, and a byte-order mark.
- A history that's cut short. Links for the history, targets, descriptions, RECORDINGS and the sides.
  OUT inside RECORDINGS by several routes, OUT as the input, eight builds at once, and killed builds.
- 100,000 recordings in several shapes, 1,000 lightings, 20,000 uses of `--tuned`, chains of 1,000
  crops, and a recording cut from 2,000. None took more than 8 seconds.
- README.md's example.

## 2027-01-08, at 6190189
This one looked where the last didn't, and found two more bugs. The code hasn't changed, so the two
above are still open. Each case starts in an empty folder, and here `add` is this:

    add() {  # NAME ROOM WEARER TAKE [LIGHTING]
      mkdir -p "R/$1"
      printf '{"room": "%s", "wearer": "%s", "take": "%s", "lighting": "%s", "motion": "fast"}' \
        "$2" "$3" "$4" "${5:-dim}" > "R/$1/recording.json"
    }

### Bug 3: evaluation gets 1% for a target of 20%, though 20% with the same mix is possible
Five unrelated rooms each have their own lighting, and there's one stray recording:

    for s in sun led tube dusk dark; do
      for i in $(seq 20); do add $s$i room-$s wearer-$s $s$i $s; done
    done
    add extra attic cy extra dark
    splitter build R OUT

- **Right:** about 20 for evaluation, since README.md gives it 20% by default. Evaluating the dark
  room meets that, and shows the same percentage for every condition as the split that was chosen.
  So it's no trade of the share for the mix. Without `extra`, evaluation does get 20.
- **Seen:** "100 for tuning and 1 for evaluation in 6 groups, and 0 held out", and exit code 0. No
  group is oversized, and all five rooms are in tuning for good.
- It isn't bug 1, since nothing is held out. `--untangle 0` finds the 20, but only before the build.
- I drew 200 collections of six rooms, each with 1 to 40 recordings in one of three lightings. In 14,
  evaluation got under half its target though a split within 5 points existed. With five lightings,
  41 did.
- Large groups aren't needed. After
  `for i in $(seq 100); do add r$i room$i wearer$i r$i "$i lux"; done`, evaluation gets 5 of the 100.

### Bug 4: after a renumbering, a preview takes minutes and gigabytes
Each take is its folder's name, as in README.md. The first folder is deleted, and the gap is closed:

    for i in $(seq 8000); do add rec-$i room-$((i/20)) wearer-$((i/20)) rec-$i; done
    splitter build R OUT; rm -r R/rec-1
    for i in $(seq 2 8000); do mv R/rec-$i R/rec-$((i-1)); done
    splitter preview R

- **Right:** an answer in seconds. The first build took 0.3 s and 16 MB, and README.md has 300,000
  take 15 s. It warns against renumbering, but relies on this preview to show the mistake.
- **Seen:** 202 s and 5 GB, with nothing printed meanwhile. 2,000 recordings take 4 s, and 5,000 take
  44 s.
- A build there takes as long, and the history grows from 1.4 MB to 1.2 GB. With the names put back,
  the next build still took 96 s and 4.6 GB.

### Gaps for the owner to decide
Each was seen, and ends with exit code 0. In the first two, the program's own advice leads to a leak.

1. **Moving out what joins the rest.** After `add t lab ann take-t; add mid hall bob take-t;
   add crop hall bob mid`, a build is refused as one group, and says to move out those that join the
   rest. Move mid out, and crop is evaluated while its footage is in tuning. README.md says to build
   before deleting a source, but a refused build remembers nothing. The same happens if mid is a
   link from the start, with only a warning that it's skipped.
2. **An older history is restored, and a tuning recording that it lacks has been deleted.** The build
   says to restore the history or name that one with `--tuned`, which is refused with "no recording
   has that name". With no newer backup, the way on is to remove its link, and then its room and
   wearer can be evaluated.
3. **`--tuned` turns off the refusal of one group,** as NOTES.md says. After `add a lab ann a;
   add b hall bob b; add v lab bob v`, a first build with `--tuned a` puts all three in tuning for
   good. Nothing suggests `--untangle`, which can't help afterward.

Smaller: a `lost+found` folder, as at the top of a disk, stops every command as a recording with no
description.

### What else was tried, with no bug found
- The balance without `--untangle`, on 1,500 collections of up to 12 groups, against a model that
  tries every split. It was always the best by the program's own measure, to within rounding, and
  the table's counts were right. Also 200 with about ten large groups among up to 3,000 single ones.
- 641 untanglings of 600 recordings from 10 sites, as later batches, with `--tuned` and with targets
  for lighting. None did worse than the best division by sites.
- Untangling where every wearer records in every room, up to 50 rooms and 200 wearers. Each held out
  the fewest possible. A chain of 50,000, random tangles and 5,000 lightings took at most 10 s.
- 30,000 random names with combining marks, special cases and odd spaces, through a saved history.
  Only a few unnatural ones, such as Greek with an invisible character among its accents, failed to
  match their capitals.
- 39 odd folder names, also with `--tuned`. Odd paths for RECORDINGS and OUT, odd values of N, and
  17 odd files of targets.
- A history that can't be written, a full standard output, a pipe as a description, a second
  collection built into the same OUT, and a second build of 300,000 recordings.
