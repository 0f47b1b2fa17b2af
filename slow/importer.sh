#!/bin/sh
# Runs test/importer.sh for the other sorts of kind that README.md mentions, since all three take
# over a minute with an empty cache. Run it in the package's folder.
set -eu

sh test/importer.sh 'banner | dialog(Int)' ':dialog(1)'
sh test/importer.sh 'Text' '"music"'
