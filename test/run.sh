#!/bin/sh
# Tries the built program, $PROGRAM, in an empty folder.
set -eu

printf 'color G green\nfigure a\nG..\nfigure b\n..G\n' > hop
"$PROGRAM" hop > printed
grep -qxF 'G..' printed
grep -qxF '.G.' printed
grep -qxF '..G' printed
