#!/bin/sh
# Tests run as native code, but players get JavaScript. This checks that it lays out the same courses.
set -eu
cd "$(dirname "$0")/.."
stet test --js site/src/rules/course.tests --only "what it always has"
