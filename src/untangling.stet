// Holds out more newcomers than the rules need, so that evaluation can get its share.
import big { Nat }
import parallel
import ./history { History }
import ./layout { Layout }
import ./plan
import ./recording { Recording }
import ./split { Side, Split }
import ./tally { miss_of, share_points }
import ./tangle
import ./targets { Targets, nearest_percent }
import ./untangle_search

// How a split compares with the usual one. The percentages are evaluation's shares.
pub data Untangling { extra: Int, allowance: Nat, usual_percent: Int, percent: Int }

pub data Decision { split: Split, untangling: Untangling? }

// Whether both sides have recordings, and evaluation's percentage of them rounds to within 5 of its
// target.
pub spec fn has_fair_share(split: Split, targets: Targets) -> Bool {
  evaluated = split.sides.count(side => side == :evaluation)
  placed = evaluated + split.sides.count(side => side == :tuning)
  0 < evaluated < placed
    and (10 * targets.evaluation - 55) * placed <= 1000 * evaluated
    and 1000 * evaluated < (10 * targets.evaluation + 55) * placed
}

spec fn held_count(split: Split) -> Int { split.sides.count(side => side is none) }

// With no allowance, this is the usual plan. Otherwise it's the best allowed split that was found,
// if any was.
pub fn decide(
  recordings: [Recording],
  history: History,
  targets: Targets,
  allowance: Nat?,
) -> Decision? uses nothing {
  claim if result is some(decision) { plan.keeps_rules(decision.split, recordings, history) }
  claim if result is some(decision) {
    plan.respects_descriptions(decision.split, recordings, history)
  } by {
    if result is some(decision) {
      plan.plans_respect_descriptions(decision.split, recordings, history)
    }
  }

  claim if allowance is none {
    result is some(decision)
      and decision.untangling is none
      and identical(decision.split, plan.make(recordings, history, targets))
  }

  claim if result is some(decision) and allowance is some(most) {
    extra = held_count(decision.split) - held_count(plan.make(recordings, history, targets))
    extra <= most.value() and has_fair_share(decision.split, targets)
  }

  usual = plan.make(recordings, history, targets)
  most = allowance else return Decision { split: usual, untangling: none }
  split = plan.make_by(recordings, history, (earlier, is_newcomer) => {
    propose_untangled(earlier, is_newcomer, usual, targets, most)
  })

  // The search isn't trusted, so this goes by the split itself.
  extra = count_on(split, none) - count_on(usual, none)
  if not allows(most, extra) or not is_share_near(split, targets) { return none }

  (usual_percent, percent) = (evaluation_percent(usual), evaluation_percent(split))
  Decision { split, untangling: Untangling { extra, allowance: most, usual_percent, percent } }
}

fn count_on(split: Split, side: Side?) -> Int { split.sides.count(each => each == side) }

fn evaluation_percent(split: Split) -> Int {
  evaluated = count_on(split, :evaluation)
  nearest_percent(evaluated, evaluated + count_on(split, :tuning))
}

fn is_share_near(split: Split, targets: Targets) -> Bool {
  claim result == has_fair_share(split, targets)

  evaluated = count_on(split, :evaluation)
  placed = evaluated + count_on(split, :tuning)
  0 < evaluated < placed and miss_of(evaluated, placed, targets.evaluation, share_points) == 0
}

fn allows(allowance: Nat, extra: Int) -> Bool {
  claim result == (extra <= allowance.value())

  most = allowance.to_u64() else return true
  i128(extra) <= i128(most)
}

// The best allowed split is the best with a good mix, unless that holds out too many. Then it's the
// best with any mix. So the search for each aim doesn't have to know the allowance.
fn propose_untangled(
  earlier: Split,
  is_newcomer: [Bool],
  usual: Split,
  targets: Targets,
  allowance: Nat,
) -> List<Side?> {
  (newcomers, bundle_of) = tangle.of_newcomers(earlier, is_newcomer, targets)
  var start = List.filled(newcomers.holders.size, false)
  for index, side in usual.sides {
    if side == :evaluation and bundle_of[index] is some(bundle) {
      for node in newcomers.bundles[bundle].nodes { start[node] = true }
    }
  }

  found =
    parallel.map(untangle_search.Aim.all, aim => untangle_search.find_best(newcomers, start, aim))
  layouts = found.map(nodes => Layout(newcomers, nodes))
  usual_held = Layout(newcomers, start).held
  best = layouts.min_by(layout => {
    is_allowed = layout.tally.share_miss() == 0 and allows(allowance, layout.held - usual_held)
    (not is_allowed, layout.tally.mix_miss() > 0, layout.held, layout.tally.cost())
  }) else panic("there are two aims")

  bundle_of.map(bundle => best.sides[try bundle])
}
