# Helpers for the scripts that try the package from a program of their own. A program that relies on
# one of the package's claims has to prove it again, for its own kinds and table, and without
# proofs/found. Source this in the package's folder, and it moves to an empty program that has added
# the package.
set -eu

package=$PWD
program=$(mktemp -d)
trap 'rm -rf "$program"' EXIT
cd "$program"
stet new . tool empty
stet add "$package" local/interrupts

# Releases the program whose pieces are the arguments.
release() {
  printf '%s\n\n' 'import local/interrupts { Activity, Arbiter, Effect }' "$@" > src/main.stet
  stet release
}

# Takes the lines that the last release should print.
expect_lines() {
  out/main > printed.txt
  printf '%s\n' "$@" | diff - printed.txt
}

# Prints the example in README.md that has this number.
readme_example() {
  awk -v wanted="$1" '
    /^```$/ { inside = 0 }
    inside { print }
    /^```stet$/ { inside = (++seen == wanted) }
  ' "$package/README.md"
}

# Tables. Each prints `Kind` and `new_arbiter`, and takes the type of kinds first.

written_table() {
  cat <<END
type Kind = $1

fn effect(newcomer: Kind, holder: Kind) -> Effect {
  if newcomer == holder { :refuse } else { :dim }
}

fn new_arbiter() -> Arbiter<Kind> { Arbiter<Kind>.new(effect) }
END
}

ranked_table() {
  cat <<END
type Kind = $1

fn effect(newcomer: Kind, holder: Kind) -> Effect {
  if newcomer > holder { :suspend } else { :wait }
}

fn new_arbiter() -> Arbiter<Kind> { Arbiter<Kind>.new(effect) }
END
}

# This also takes the type of its cells, their value, and the code that looks one up.
loaded_table() {
  cat <<END
type Kind = $1

fn look_up(newcomer: Kind, holder: Kind, cells: $2) -> Effect {
  $4
}

fn new_arbiter() -> Arbiter<Kind> {
  cells: $2 = $3
  Arbiter<Kind>.new(look_up(_, _, cells))
}
END
}

rows_table() {
  loaded_table "$1" 'List<List<Effect>>' '[[:wait, :dim], [:suspend, :end]]' \
    'cells.get(newcomer)?.get(holder) else :share'
}

# Its kinds are always text. Stet can't prove that it returns, since the key that it builds could in
# theory be too long.
built_key_table() {
  loaded_table Text 'Map<Text, Effect>' 'Map()' 'cells.get("{newcomer} during {holder}") else :share'
}

# Claims, and the mains that use them. A main takes one of the kinds.

# Takes the state that it claims an activity is in once it's been ended.
one_claim() {
  cat <<END
fn stop(edit arbiter: Arbiter<Kind>, activity: Activity<Kind>) {
  claim arbiter.state(activity) == :$1

  _ = arbiter.end(activity)
}
END
}

# This also takes a line to run between beginning and ending, if there's one.
main_with_one_claim() {
  cat <<END
fn main() {
  var arbiter = new_arbiter()
  activity = arbiter.begin($1).activity
  ${2:-}
  stop(edit arbiter, activity)
  Console.print("{arbiter.state(activity)}")
}
END
}

claims_on_every_call='
fn start(edit arbiter: Arbiter<Kind>, kind: Kind) -> interrupts.Begun<Kind> {
  claim terminates
  claim if fails { identical(arbiter, old arbiter) } else { result.activity.kind == kind }
  claim if succeeds {
    every change in result.changes {
      change.to == arbiter.state(change.activity)
        and (change.from is none) == (change.activity == result.activity)
    }
  }

  arbiter.begin(kind, urgency: 1, deadline: 5)
}

fn stop(edit arbiter: Arbiter<Kind>, activity: Activity<Kind>) -> List<interrupts.Change<Kind>> {
  claim arbiter.state(activity) == :ended
  claim if (old arbiter).state(activity) == :ended { result.is_empty() }
  claim every change in result { change.to == arbiter.state(change.activity) }

  arbiter.end(activity)
}

fn follow(
  edit arbiter: Arbiter<Kind>,
  activity: Activity<Kind>,
  kind: Kind,
) -> interrupts.Begun<Kind> {
  claim if fails { identical(arbiter, old arbiter) } else { result.activity.kind == kind }
  claim if succeeds and (old arbiter).has_issued(activity) { arbiter.state(activity) == :ended }
  claim if succeeds {
    every change in result.changes { change.to == arbiter.state(change.activity) }
  }

  arbiter.replace(activity, kind, urgency: 1, deadline: 5)
}

fn tick(edit arbiter: Arbiter<Kind>, now: Int) -> List<interrupts.Change<Kind>> {
  claim every change in result { change.to == arbiter.state(change.activity) }
  claim if arbiter.next_deadline() is some(next) { next > now }

  arbiter.tell_time(now)
}

fn is_listed(arbiter: Arbiter<Kind>, activity: Activity<Kind>) -> Bool {
  claim result == (arbiter.state(activity) != :ended)

  arbiter.states().has(activity)
}

fn is_free(arbiter: Arbiter<Kind>, activity: Activity<Kind>) -> Bool {
  claim result == (arbiter.state(activity) is :full | :ended)

  arbiter.explain(activity).restraints.is_empty()
}'

main_with_every_call() {
  cat <<END
fn main() {
  var arbiter = new_arbiter()
  first = start(edit arbiter, $1).activity
  activity = follow(edit arbiter, first, $1).activity
  Console.print("{is_listed(arbiter, activity)} {is_free(arbiter, activity)}")
  Console.print("{tick(edit arbiter, 5).size} {stop(edit arbiter, activity).size}")
}
END
}

# This uses every call too. It takes three kinds to begin, then a call whose changes it prints, and
# then a call to make once it has explained the first activity.
main_with_three_activities() {
  cat <<END
fn main() {
  var arbiter = new_arbiter()
  first = start(edit arbiter, $1).activity
  second = start(edit arbiter, $2).activity
  third = start(edit arbiter, $3).activity
  for change in $4 { Console.print("{change}") }
  Console.print("{arbiter.explain(first)}")

  _ = $5
  _ = tick(edit arbiter, 5)
  Console.print("{is_listed(arbiter, first)} {is_free(arbiter, first)}")
}
END
}

# Whole programs. Each takes a table and one of its kinds.

rely_on_ending() {
  release "$1" "$(one_claim ended)" "$(main_with_one_claim "$2")"
  expect_lines ended
}

rely_on_ending_after_replacing() {
  release "$1" "$(one_claim ended)" "$(main_with_one_claim "$2" "_ = arbiter.replace(activity, $2)")"
  expect_lines ended
}

rely_on_every_call() {
  release "$1" "$claims_on_every_call" "$(main_with_every_call "$2")"
  expect_lines 'true true' '0 1'
}
