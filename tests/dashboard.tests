// One of the two tables that the example tests share, for a car's speaker and screen together. The
// other is in speaker.tests.

import interrupts { Arbiter, Effect }

pub type Output = speech | call | music | dialog | toast

pub table effect(newcomer: Output, holder: Output) -> Effect {
  :speech | :speech or :call => :wait
  :speech | :music           => :dim
  :call   | :music           => :suspend
  :call   | :speech          => :end
  :call   | :call            => :refuse
  :music  | :music           => :end
  :music  | :call            => :wait
  :dialog | :toast           => :wait
  :dialog | :dialog          => :suspend
  _       | _                => :share
}

pub fn dashboard() -> Arbiter<Output> { Arbiter<Output>.new(effect, exclusive: [(:call, :music)]) }
