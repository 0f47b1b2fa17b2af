#!/bin/sh
# A program can rely on each call's claims even if Stet can't prove that its table returns.
. test/helpers/programs.sh

rely_on_every_call "$(built_key_table)" '"music"'
