#!/bin/sh
# A .stet script here would get a development build, which takes four times as long to run.
set -e
stet build checks/every_puzzle.stet -o tmp/every_puzzle
exec tmp/every_puzzle
