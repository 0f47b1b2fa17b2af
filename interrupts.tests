type Sound = music | directions | call

// A table in which only one cell isn't `suspend`.
fn one_cell(newcomer: Sound, holder: Sound, cell: (Sound, Sound), effect: Effect) -> Effect {
  if (newcomer, holder) == cell { effect } else { :suspend }
}

test "a table may not leave exclusive kinds active, whichever begins first" {
  effect = each(Effect.share, Effect.dim, Effect.start_dimmed)
  (newcomer, holder) = each((Sound.call, Sound.music), (Sound.music, Sound.call))
  expect Rules<Sound>.new(one_cell(_, _, (newcomer, holder), effect), [
    (:call, :music),
  ]) fails Conflict { newcomer, holder, effect }
}

test "a table may keep exclusive kinds apart in any way" {
  effect = each(Effect.suspend, Effect.end, Effect.wait, Effect.refuse)
  _ = Rules<Sound>.new(one_cell(_, _, (:call, :music), effect), [(:call, :music)])
}

test "a kind can be exclusive with itself" {
  _ = Rules<Sound>.new(one_cell(_, _, (:call, :call), :share), [(:call, :music)])
  expect Rules<Sound>.new(one_cell(_, _, (:call, :call), :share), [(:call, :call)]) fails Conflict {
    newcomer: :call,
    holder: :call,
    effect: :share,
  }
}

expect "{Conflict { newcomer: Sound.call, holder: Sound.music, effect: :dim }}"
  == "call and music are exclusive, but the table says dim when call begins during music"

test "a conflict prints the cell that's at fault" {
  (effect, word) = each((Effect.share, "share"), (Effect.start_dimmed, "start_dimmed"))
  expect "{Conflict { newcomer: Sound.music, holder: Sound.call, effect }}"
    == "music and call are exclusive, but the table says {word} when music begins during call"
}
