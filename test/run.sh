#!/bin/sh
# Tries the built program, $PROGRAM, in an empty folder.
set -eu

printf 'color G green\nfigure a\nG..\nfigure b\n..G\n' > hop
"$PROGRAM" hop > printed
grep -qxF 'G..' printed
grep -qxF '.G.' printed
grep -qxF '..G' printed

# A link or a folder with a leftover's name isn't what melt saved, even if it reads the same.
"$PROGRAM" hop -o out -n 6 > printed
mv out/frame-004.svg out/mine.svg
ln -s mine.svg out/frame-004.svg
rm out/frame-005.svg
mkdir out/frame-005.svg
"$PROGRAM" hop -o out -n 3 > printed 2> warned
test -L out/frame-004.svg
test -d out/frame-005.svg
test ! -e out/frame-006.svg
grep -qxF "melt: kept 2 frames past the shot's end, starting with frame-004.svg" warned
