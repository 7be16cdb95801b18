#!/bin/sh
# Tests the bench and the dialogs with larger text. Run it from the project's top after changing the
# layout.
{
  for pixels in 17 18 19 20 21 22 23 24; do echo "$pixels site/src/bench.tests"; done
  for pixels in 20 24; do echo "$pixels site/src/dialogs.tests"; done
} | xargs -P 3 -n 2 site/test_with_text_size.sh
