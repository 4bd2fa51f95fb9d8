#!/bin/sh
# Tests run as native code, but the page runs as JavaScript, and the two have answered differently
# (see rules/forecast.stet). So this runs the rules' tests again as JavaScript.
stet test --js site/src/rules/*.tests site/src/picture/*.tests \
  site/src/commentary.tests site/src/words.tests
