// The table that the tests of urgency, deadlines and replacing share.

import interrupts { Arbiter, Change, Effect }

pub type Output = speech | call | music | dialog | toast

table effect(newcomer: Output, holder: Output) -> Effect {
  :speech | :speech or :call => :wait
  :speech | :music           => :dim
  :call   | :music           => :suspend
  :call   | :speech          => :end
  :call   | :call            => :refuse
  :music  | :music           => :end
  :music  | :call            => :wait
  :dialog | :toast           => :wait
  :dialog | :dialog          => :suspend
  _       | _                => :share
}

pub fn dashboard() -> Arbiter<Output> { Arbiter<Output>.new(effect, exclusive: [(:call, :music)]) }

pub fn shown(changes: [Change<Output>]) -> List<Text> { changes.map(change => "{change}") }
