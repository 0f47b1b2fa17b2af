#!/bin/sh
# A program can rely on each call's claims even if Stet can't prove that its table returns. This
# table builds a text, which could in theory be too long.
. test/helpers/importer.sh

rely_on_every_call "$(loaded_table Text 'Map<Text, Effect>' 'Map()' \
  'cells.get("{newcomer} during {holder}") else :share')" '"music"'
