#!/bin/sh
# Measures a range at the largest budget. It runs in the package's folder.
set -eu

test/hosts.sh
dist/tests slow
