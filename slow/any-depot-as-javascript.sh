#!/bin/sh
# The part of test/rules-as-javascript.sh that takes too long for the gate.
stet test --js site/src/any_depot.tests site/src/check_model.tests \
  site/src/forecast_model.tests site/src/rules/deal.tests site/src/rules/link.tests
