#!/bin/sh
# A program can rely on the laws about exclusive kinds after each sort of call. For that it needs
# what Arbiter claims of every method, which is that none changes the exclusive pairs.
. test/helpers/programs.sh

release 'type Kind = music | call | chime

fn effect(newcomer: Kind, holder: Kind) -> Effect {
  if newcomer == :chime or holder == :chime { :share } else { :suspend }
}

fn are_active_together() -> Bool {
  claim if succeeds { not result }

  var arbiter = Arbiter<Kind>.new(effect, exclusive: [(:call, :music)])
  music = arbiter.begin(:music).activity
  chime = arbiter.begin(:chime).activity
  call = arbiter.replace(chime, :call).activity
  _ = arbiter.tell_time(5)

  spec before = arbiter
  changes = arbiter.end(chime)
  proof interrupts.exclusive_kinds_stay_apart_between_changes(
    before, arbiter, changes, changes.size / 2, call, music,
  )

  proof interrupts.exclusive_kinds_are_never_active_together(arbiter, call, music)
  arbiter.state(call) is :full | :dimmed and arbiter.state(music) is :full | :dimmed
}

fn main() { Console.print("{are_active_together()}") }'
expect_lines false
