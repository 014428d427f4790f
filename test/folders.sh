#!/bin/sh
# However a folder is spelled, `year` has to do the same with a dot at the end of its path as
# without. This runs the built program, $PROGRAM, since links and its limits need a real disk.
set -eu

# Saves a year from a fresh folder, and prints all that it said and all the files that are left.
outcome() {
  rm -rf top
  mkdir -p top/here/old top/here/blocked/key-01.svg
  touch top/here/file top/here/old/key-02.svg
  ln -s old top/here/link
  (cd top/here && "$PROGRAM" year "$1" --seed 1 --weeks 1 2>&1) || echo "exit code $?"
  find top -type f -exec cksum {} + | sort
}

saves='. .. old new new/deeper ./old old/ old/./ old/.. old/./new new. ... link'
for folder in $saves "$PWD/top/here" file blocked; do
  outcome "$folder" > plain
  case $folder in
    file | blocked) grep -q '^exit code 1$' plain ;;
    *) grep -q 'sheet-01.svg$' plain ;;
  esac

  for ending in /. /./.; do
    outcome "$folder$ending" > dotted
    diff plain dotted || { echo "$folder$ending isn't like $folder"; exit 1; }
  done
done
