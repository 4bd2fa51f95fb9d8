#!/bin/sh
# Tests run as native code, but the page runs as JavaScript, and the two have answered differently.
# In a page, Stet 56 makes `device == some(:scanner)` true of every device, so the code writes
# `device is some(:scanner)`. This runs the rules' tests again as JavaScript. The slowest are left
# to the script in slow/.
rules=$(ls site/src/rules/*.tests | grep -v -e /deal.tests -e /link.tests)
stet test --js $rules site/src/picture/*.tests \
  site/src/commentary.tests site/src/words.tests
