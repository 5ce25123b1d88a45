#!/bin/sh
set -eu

stet build tests/deep_trees.stet -o tmp/deep_trees
tmp/deep_trees
