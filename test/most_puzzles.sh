#!/bin/sh
# The part of slow/every_puzzle.sh that fits well within a minute.
set -e
stet build checks/every_puzzle.stet -o tmp/most_puzzles
exec tmp/most_puzzles --sample
