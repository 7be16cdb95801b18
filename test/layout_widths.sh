#!/bin/sh
# Checks that each style sheet's queries about width are among the layouts at the top of style.css.
layouts=$(sed -n 's/^   [a-z][a-z]*  *\((.*width.*)\)$/@media \1 {/p' site/style.css)
[ -n "$layouts" ] || { echo "site/style.css lists no layouts"; exit 1; }

if grep -n '@media.*width' site/style.css site/src/*.css | grep -vF "$layouts"; then
  echo "Those queries aren't among the layouts at the top of site/style.css."
  exit 1
fi
