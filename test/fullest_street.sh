#!/bin/sh
# Takes the built server through a rain day on the longest and fullest street that it allows.
exec node "$(dirname "$0")/fullest_street.mjs"
