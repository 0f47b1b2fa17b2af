#!/bin/sh
# Releases programs with many sorts of kind and of table, none of which the package's own claims may
# stop. It takes about twenty minutes with an empty cache. Run it in the package's folder, with the
# names of some sorts if you only want those.
. test/helpers/programs.sh

wanted=$*
failed=

# Takes a sort's name, its table and one of its kinds. Which of the package's claims are proved
# again depends on what a program calls and claims, so each sort gets several programs.
try() {
  case " ${wanted:-$1} " in *" $1 "*) ;; *) return ;; esac
  for rely in rely_on_ending rely_on_ending_after_replacing rely_on_every_call; do
    set +e
    (set -e; "$rely" "$2" "$3") > report.txt 2>&1
    status=$?
    set -e
    echo "$1, $rely: $(tail -n 1 report.txt)"
    if [ "$status" != 0 ]; then failed="$failed $1"; fi
  done
}

level='type Level = Int where 0 <= it <= 5'

try 0_to_1 "$(ranked_table 'Int where 0 <= it <= 1')" 1
try 1_to_3 "$(ranked_table 'Int where 1 <= it <= 3')" 1
try signed "$(ranked_table 'Int where -2 <= it <= 2')" 1
try 0_to_1000 "$(ranked_table 'Int where 0 <= it <= 1_000')" 1
try 0_upward "$(ranked_table 'Int where it >= 0')" 1
try byte "$(ranked_table u8)" 1
try distinct "$(written_table 'distinct Int where 0 <= it <= 5')" 'Kind(1)'
try text "$(written_table Text)" '"music"'
try short_text "$(written_table 'Text where 1 <= it.size <= 20')" '"music"'
try variant "$(written_table 'banner | dialog(Int)')" ':dialog(1)'
try ranged_variant "$(echo "$level"; written_table 'banner | dialog(Level)')" ':dialog(1)'
try tuple "$(echo "$level"; written_table '(Text, Level)')" '("dialog", 1)'
try record "$(echo 'data Span { low: Int, high: Int } where low <= high'; written_table Span)" \
  'Span { low: 0, high: 1 }'
try optional "$(written_table 'Int?')" 1
try list "$(written_table 'List<Text>')" '["music"]'
try tree "$(written_table 'leaf | node(List<Kind>)')" :leaf

try ranged_rows "$(rows_table 'Int where 0 <= it <= 5')" 0
try array "$(loaded_table 'Int where 0 <= it <= 1' '[[Effect; 2]; 2]' \
  '[[:wait, :dim], [:suspend, :end]]' 'cells[newcomer][holder]')" 0
try flat_list "$(loaded_table 'Int where 0 <= it <= 5' 'List<Effect>' '[:wait, :dim]' \
  'cells.get(newcomer * 6 + holder) else :share')" 0
try rows_of_words "$(loaded_table Int 'List<List<Text>>' '[["dim"]]' \
  'Effect.from_name(cells.get(newcomer)?.get(holder) else "share") else :share')" 0
try ranged_map "$(loaded_table 'Int where 0 <= it <= 5' 'Map<(Kind, Kind), Effect>' 'Map()' \
  'cells.get((newcomer, holder)) else :share')" 0
try map_of_maps "$(loaded_table Text 'Map<Text, Map<Text, Effect>>' 'Map()' \
  'cells.get(newcomer)?.get(holder) else :share')" '"music"'
try searched_list "$(loaded_table Text 'List<(Text, Text, Effect)>' '[("call", "music", :dim)]' \
  'cells.first_where(it => it.0 == newcomer and it.1 == holder)?.2 else :share')" '"music"'
try built_key "$(built_key_table)" '"music"'

if [ -n "$failed" ]; then
  echo "failed:$failed"
  exit 1
fi
