#!/bin/sh
# The check needs an optimized build to get through its seven million positions within a minute.
set -e
mkdir -p tmp
stet build checks/every_position.stet -o tmp/every_position
tmp/every_position
