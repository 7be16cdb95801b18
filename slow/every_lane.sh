#!/bin/sh
# Measures all 2,997 lanes on both phones. Run it from the project's top after changing the layout.
printf '%s\n' Gentle Middling Stiff | xargs -P 3 -n 1 stet test site/src/every_lane.tests --browser --only
