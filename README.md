# splitter

Divides headset test recordings into tuning and evaluation folders with balanced lighting and
motion, keeping related recordings on the same side.

Build it with `stet release -o out/splitter`, and put `out/` on your PATH.

    splitter preview RECORDINGS      # shows the split, and changes nothing
    splitter build RECORDINGS OUT    # records it, and fills OUT/tuning and OUT/evaluation with links

Run `build` again whenever the recordings change. It exits with 1 if it refuses or fails, and with 2
for a wrong command line.

## Describing recordings
Each subfolder of RECORDINGS is one recording, and has a `recording.json` with these five fields:

    {"room": "lab", "wearer": "ann", "take": "lab-ann", "lighting": "dim", "motion": "fast"}

`take` names the original take, or the recording that this one was cut from. `room`, `wearer` and
`take` may each be a list. Recordings that share any of them are related.

By default, evaluation gets 20% of the recordings, in the same mix as the whole collection. To
change that, add `RECORDINGS/split-targets.json`. This asks for 30%, of which half should be dim and
two fifths fast:

    {"evaluation": 30, "lighting": {"dim": 50}, "motion": {"fast": 40}}

Builds remember what they've placed in `RECORDINGS/split-history.json`. **Back it up with the
recordings,** since it's the only record of what was tuned on. If you've tuned on a recording that
no build put in tuning, say so once, with `splitter build RECORDINGS OUT --tuned NAME`. Tuning can't
be undone, so preview first.

## An example
    add() {
      mkdir -p "recordings/$1-$2"
      printf '{"room": "%s", "wearer": "%s", "take": "%s-%s", "lighting": "%s", "motion": "%s"}' \
        "$1" "$2" "$1" "$2" "$3" "$4" > "recordings/$1-$2/recording.json"
    }
    add lab ann dim fast; add lab amy bright slow; add yard amy bright fast
    add attic cy dim slow; add hall bob dim fast; add hall bea bright slow
    splitter build recordings split

    add lab bob dim slow    # Bob is in evaluation, and the lab is in tuning.
    splitter preview recordings

The preview prints:

    Balance
                       tuning       evaluation       target
      all recordings        4  67%           2  33%     20%
      lighting bright       2  50%           1  50%     50%
      lighting dim          2  50%           1  50%     50%
      motion fast           2  50%           1  50%     50%
      motion slow           2  50%           1  50%     50%

    Oversized groups
      lab-amy and 2 more, in tuning. The smaller side has room for 2.
        2 share room "lab"
        2 share wearer "amy"

    Held out
      lab-bob would join the two sides:
        it shares room "lab" with lab-amy, which is in tuning
        it shares wearer "bob" with hall-bob, which is in evaluation

    7 recordings: 4 for tuning and 2 for evaluation in 3 groups, and 1 held out.

## What's proved
Given the rooms, wearers and takes that were read, for any recordings, history and targets:
- No chain of related recordings in the split has ends on different sides.
- A recording that was used for tuning stays there. No recording that shares a room, wearer or take
  with it, as it was described at any build since, is planned for evaluation.
- A recording in evaluation stays there, unless it's tuned on or shares one of those with a
  recording that was. In the second case it goes on neither side.
- A newcomer is held out only if it shares one of those with each side.
- A build plans from the history that it read, saves a history that forgets nothing and has the
  whole plan, and only then starts on the links. A preview writes no file.

## What's only tested
- Reading descriptions, matching names, following a crop back to its take, and the history file's
  format.
- That the links match the plan, that nothing else is touched, and that crashes and simultaneous
  builds leave no leak.
- The balance. With up to 20 groups to choose sides for, it tries every split. With more, it
  searches, and may miss the best.
- That the fewest newcomers are held out, and everything that the report says.

A build of 300,000 recordings takes about 11 seconds.
