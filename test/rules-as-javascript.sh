#!/bin/sh
# Tests run as native code, but the page runs as JavaScript, and the two have answered differently
# (see rules/forecast.stet). So this runs the rules' tests again as JavaScript. The slowest are
# left to the script in slow/.
rules=$(ls site/src/rules/*.tests | grep -v -e /deal.tests -e /link.tests)
stet test --js $rules site/src/picture/*.tests \
  site/src/commentary.tests site/src/words.tests
