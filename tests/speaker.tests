// One of the two tables that the example tests share, for a speaker alone. Unlike the one in
// dashboard.tests, it has every effect, and lets several holders refuse one newcomer.

import interrupts { Arbiter, Effect }

pub type Sound = music | directions | call | chime | alarm

table effect(newcomer: Sound, holder: Sound) -> Effect {
  :music      | :music               => :end
  :music      | :directions          => :start_dimmed
  :music      | :call                => :wait
  :directions | :music               => :dim
  :directions | :directions or :call => :wait
  :call       | :music or :call      => :suspend
  :call       | :directions          => :end
  :chime      | :music               => :dim
  :chime      | :directions          => :wait
  :chime      | :call                => :refuse
  :alarm      | _                    => :suspend
  _           | :alarm               => :wait
  _           | _                    => :share
}

pub fn speaker() -> Arbiter<Sound> {
  Arbiter<Sound>.new(effect, exclusive: [(:call, :music), (:call, :call)])
}
