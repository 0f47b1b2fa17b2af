#!/bin/sh
# A program that relies on one of the package's claims has to prove it again, for its own kinds and
# without proofs/found. This proves such a program. It runs in the package's folder.
set -eu

package=$PWD
program=$(mktemp -d)
trap 'rm -rf "$program"' EXIT
cd "$program"
stet new . tool empty
stet add "$package" local/interrupts

# Takes a type of kinds, and one of its values.
prove_with() {
  cat > src/main.stet <<END
import local/interrupts { Activity, Arbiter, Effect }

type Kind = $1

fn effect(newcomer: Kind, holder: Kind) -> Effect {
  if newcomer == holder { :refuse } else { :dim }
}

fn stop(edit arbiter: Arbiter<Kind>, activity: Activity<Kind>) {
  claim arbiter.state(activity) == :ended

  _ = arbiter.end(activity)
}

fn main() {
  var arbiter = Arbiter<Kind>.new(effect)
  activity = arbiter.begin($2).activity
  stop(edit arbiter, activity)
}
END
  stet prove --thorough
}

prove_with 'music | call' ':music'
