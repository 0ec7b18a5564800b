// What a command says when it has read its input and won't go on with it, in the order that it
// checks. Each message gives the reason, and most say how to go on.
import ./changes { Loss }
import ./collection { Problems, problem }
import ./cuts { max_recordings_between }
import ./report { tie_text }
import ./tally { share_points }
import ./targets { Targets }

pub fn long_chain(name: Str) -> Problems {
  problem(
    "{name} inherits a take only by way of more than {max_recordings_between} other recordings, so "
      + "the folders may have been renumbered. "
      + "Put their names back, or give the original take in its description"
  )
}

pub fn unknown_name(name: Str) -> Problems { problem("--tuned {name}: no recording has that name") }

pub fn changed_folders(losses: [Loss]) -> Problems { Problems { messages: losses.map(loss_text) } }

fn loss_text(loss: Loss) -> Text {
  "{loss.folder} is in tuning, and its new {tie_text(loss.tie)} would withdraw {loss.withdrawn} "
    + "from evaluation. If it's a different recording, rename the folder. "
    + "If it's the one that was tuned on, give --tuned {loss.folder}"
}

pub fn no_allowed_split(targets: Targets) -> Problems {
  problem(
    "found no allowed split with recordings on both sides and evaluation within {share_points} "
      + "points of {targets.evaluation}%. Give a larger --untangle, set another target in "
      + "split-targets.json, or leave the option out"
  )
}

pub fn one_group() -> Problems {
  problem(
    "the recordings form one group, so they can't be split. "
      + "Add unrelated ones, move out those that join the rest, or try --untangle N"
  )
}
