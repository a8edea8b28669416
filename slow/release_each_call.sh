#!/bin/sh
# An importer can prove that any one of the package's calls ends, and never panics.

. test/support/each_call.sh
. test/support/project.sh

expect_each_call 'must terminate' ''
expect_each_call '' 'claim never panics'
