#!/bin/sh
# Tests run as native code, but players get JavaScript, and valleys are made up with floats. So this
# checks the published valleys on that build too.
set -e
stet test --js site/src/valleys.tests --only published
