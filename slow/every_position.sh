#!/bin/sh
# Run this from the project's top after a change to the rules, the nights or the search. It takes
# about two minutes.
set -e
stet build slow/every_position.stet -o tmp/every_position
tmp/every_position
