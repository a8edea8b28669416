#!/bin/sh
# Runs the example menu in a project of its own, which adds this package without trusting it.

. test/support/project.sh

sed 's|^import sortedread|import local/sortedread|' "$package/demo/main.stet" > src/main.stet
stet run src/main.stet | grep 'Row 2 of 2'
