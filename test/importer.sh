#!/bin/sh
# A program that relies on one of the package's claims has to prove it again, for its own kinds and
# without proofs/found. This proves a program that relies on each call, with plain kinds unless
# slow/importer.sh gives it others. It runs in the package's folder.
set -eu

package=$PWD
program=$(mktemp -d)
trap 'rm -rf "$program"' EXIT
cd "$program"
stet new . tool empty
stet add "$package" local/interrupts

# Takes a type of kinds, and one of its values.
prove_with() {
  cat > src/main.stet <<END
import local/interrupts { Activity, Arbiter, Begun, Change, Effect }

type Kind = $1

fn effect(newcomer: Kind, holder: Kind) -> Effect {
  if newcomer == holder { :refuse } else { :dim }
}

fn start(edit arbiter: Arbiter<Kind>, kind: Kind) -> Begun<Kind> {
  claim terminates
  claim if fails { identical(arbiter, old arbiter) } else { result.activity.kind == kind }
  claim if succeeds {
    every change in result.changes {
      change.to == arbiter.state(change.activity)
        and (change.from is none) == (change.activity == result.activity)
    }
  }

  arbiter.begin(kind, urgency: 1, deadline: 5)
}

fn stop(edit arbiter: Arbiter<Kind>, activity: Activity<Kind>) -> List<Change<Kind>> {
  claim arbiter.state(activity) == :ended
  claim if (old arbiter).state(activity) == :ended { result.is_empty() }
  claim every change in result { change.to == arbiter.state(change.activity) }

  arbiter.end(activity)
}

fn follow(edit arbiter: Arbiter<Kind>, activity: Activity<Kind>, kind: Kind) -> Begun<Kind> {
  claim if fails { identical(arbiter, old arbiter) } else { result.activity.kind == kind }
  claim if succeeds and (old arbiter).has_issued(activity) { arbiter.state(activity) == :ended }
  claim if succeeds {
    every change in result.changes { change.to == arbiter.state(change.activity) }
  }

  arbiter.replace(activity, kind, urgency: 1, deadline: 5)
}

fn tick(edit arbiter: Arbiter<Kind>, now: Int) -> List<Change<Kind>> {
  claim every change in result { change.to == arbiter.state(change.activity) }
  claim if arbiter.next_deadline() is some(next) { next > now }

  arbiter.tell_time(now)
}

fn is_listed(arbiter: Arbiter<Kind>, activity: Activity<Kind>) -> Bool {
  claim result == (arbiter.state(activity) != :ended)

  arbiter.states().has(activity)
}

fn is_free(arbiter: Arbiter<Kind>, activity: Activity<Kind>) -> Bool {
  claim result == (arbiter.state(activity) is :full | :ended)

  arbiter.explain(activity).restraints.is_empty()
}

fn main() {
  var arbiter = Arbiter<Kind>.new(effect)
  first = start(edit arbiter, $2).activity
  activity = follow(edit arbiter, first, $2).activity
  Console.print("{is_listed(arbiter, activity)} {is_free(arbiter, activity)}")
  Console.print("{tick(edit arbiter, 5)} {stop(edit arbiter, activity)}")
}
END
  stet prove --thorough
}

prove_with "${1:-music | call}" "${2:-:music}"
