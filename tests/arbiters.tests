// Making an arbiter, and copying one.

import interrupts { Arbiter }
import ./dashboard { Output, dashboard, effect }
import ./shown { shown }

test "every exclusive pair is checked, and not just the first" {
  expect Arbiter<Output>.new(effect, [(:call, :music), (:dialog, :toast)]) fails conflict
    and "{conflict}"
      == "toast and dialog are exclusive, but the table says share when toast begins during dialog"
}

test "a copy and its original go their own ways, with the same numbers" {
  var original = dashboard()
  music = original.begin(:music).activity
  var other = copy original
  expect shown(original.begin(:call).changes)
    == ["music #1: full -> suspended", "call #2: new -> full"]
  expect "{other.explain(music)}" == "music #1 is at full strength"
  expect shown(other.begin(:speech).changes)
    == ["music #1: full -> dimmed", "speech #2: new -> full"]
  expect "{original.explain(music)}" == "music #1 is suspended by call #2"
}
