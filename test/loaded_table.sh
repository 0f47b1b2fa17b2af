#!/bin/sh
# A program can rely on each call's claims with the loaded table that README.md shows, which has
# text kinds and cells in a Map.
. test/helpers/programs.sh

rely_on_every_call "$(readme_example 4 | sed '/^import /d; /^fn main/,$d')"'

type Kind = Text

fn new_arbiter() -> Arbiter<Kind> {
  cells = load("dialog banner dim\ndialog dialog wait")
  Arbiter<Kind>.new(look_up(_, _, cells))
}' '"dialog"'
