#!/bin/sh
set -eu

stet build tests/trees/deep_trees.stet -o tmp/deep_trees
tmp/deep_trees
