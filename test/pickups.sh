#!/bin/sh
# Replays the busy year with pickups, as well as a waiting list and cancellations.
exec python3 "$(dirname "$0")/large.py" --waiting --pickups
