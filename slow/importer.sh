#!/bin/sh
# Does what test/importer.sh does for the other sorts of kind that README.md mentions, since all
# three take over a minute with an empty cache. Run it in the package's folder.
. test/helpers/importer.sh

rely_on_every_call "$(written_table 'banner | dialog(Int)')" ':dialog(1)'
rely_on_every_call "$(written_table Text)" '"music"'
