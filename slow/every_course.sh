#!/bin/sh
# Lays out every hole of every course, and checks that each one looks fair and is as it was
# published. It takes a few minutes of processor time.
set -eu
cd "$(dirname "$0")/.."

# The courses go a hundred at a time, since `stet eval` gives each case only a few seconds.
answer=$(stet eval site/src/rules/course.stet --for 60m <<'END'
fn fair_holes(first: Int) -> Int { var fair = 0; for course in first..first + 101 { for hole in 1..=hole_count { if looks_fair(course, hole) { fair += 1 } } }; fair }
fair_holes(1 + 101 * each(0..99))
is_as_published(each(0..99))
END
)
echo "$answer"

# All 99 batches of 101 courses have to give 909 fair holes, and match their fingerprints.
echo "$answer" | grep -qF '=> 909 (all 99 cases)'
echo "$answer" | grep -qF '=> true (all 99 cases)'
