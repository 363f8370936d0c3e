#!/bin/sh
# Reads the arrows off one laptop picture and one phone picture, and slow/marks.sh has the rest.
# The test starts tools/screenshots.mjs, which a plain `stet test` isn't allowed to do, so it runs
# from here.
cd "$(dirname "$0")/../.." &&
  exec stet test --browser --scripts site/src/art/marks.tests --only "on a laptop and on a phone"
