#!/bin/sh
set -eu

stet build tests/checkers/many_targets.stet -o tmp/many_targets
tmp/many_targets
