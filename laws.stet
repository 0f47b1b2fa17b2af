// What's true of every Arbiter, whatever its table is and whatever has begun and ended.

part of interrupts

pub proof fn exclusive_kinds_are_never_active_together<Kind: Key + Copy + Owned>(
  arbiter: Arbiter<Kind>,
  a: Activity<Kind>,
  b: Activity<Kind>,
) {
  require a != b and arbiter.roster.rules.exclusive.has((a.kind, b.kind))

  claim not (is_active(arbiter.state(a)) and is_active(arbiter.state(b)))
}
