#!/bin/sh
# README.md's claim never to panic isn't released if the program's own rule can panic.
. test/support/release.sh

write_rule_program 'kept / retired'
expect_release_refuses 4
