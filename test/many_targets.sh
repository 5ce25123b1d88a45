#!/bin/sh
set -eu

stet build tests/many_targets.stet -o tmp/many_targets
tmp/many_targets
