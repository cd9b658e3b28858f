#!/bin/sh
# The output can't replace an input, however each of them is named. It runs in an empty folder.
set -eu

example=$(dirname "$0")/../example
cp "$example/wind.txt" "$example/map.png" "$example/towns.csv" .

for input in wind.txt map.png towns.csv; do
  ln -sf $input soft
  ln -f $input hard
  for name in $input "$PWD/$input" soft hard /dev/stdin -; do
    case $input:$name in
      wind.txt:*) set -- "$name" map.png --labels towns.csv ;;
      *:-) continue ;;
      map.png:*) set -- wind.txt "$name" --labels towns.csv ;;
      towns.csv:*) set -- wind.txt map.png --labels "$name" ;;
    esac

    for out in $input "$PWD/$input" soft hard; do
      code=0
      "$PROGRAM" "$@" -o "$out" < $input 2> err || code=$?
      if [ $code != 2 ] || ! grep -q 'would overwrite' err || ! cmp $input "$example/$input"; then
        echo "not refused: $* -o $out < $input"
        exit 1
      fi
    done

    # A mere copy of an input may be replaced.
    cp $input copy
    "$PROGRAM" "$@" -o copy < $input 2> err
  done
done

# The shell has opened the forecast for writing too, or has read its first line.
printf '# header\n270/5\n' | tee wind.txt > kept.txt
code=0
"$PROGRAM" - map.png -o wind.txt <> wind.txt 2> err || code=$?
[ $code = 2 ]
grep -q 'would overwrite' err
cmp wind.txt kept.txt

code=0
{ read -r first; "$PROGRAM" - map.png -o wind.txt; } < wind.txt 2> err || code=$?
[ $code = 2 ]
grep -q 'would overwrite' err
cmp wind.txt kept.txt
