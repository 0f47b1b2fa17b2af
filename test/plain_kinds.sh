#!/bin/sh
# A program with plain kinds can rely on each call's claims.
. test/helpers/programs.sh

rely_on_every_call "$(written_table 'music | call')" :music
