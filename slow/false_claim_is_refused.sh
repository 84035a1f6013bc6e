#!/bin/sh
# The false claim that a merge's kept key is gone blocks a release, once the search has given up.
# Run it from the package's folder.
. test/support/release.sh

write_change_program u32 'map.merge(a, b, (_, _) => 1)' 'if succeeds { not map.has_key(a) }'
expect_release_refuses 4
