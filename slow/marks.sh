#!/bin/sh
# These tests start site/test/tools/screenshots.mjs, which a plain `stet test` isn't allowed to do.
# So they stay out of that, and run from here.
cd "$(dirname "$0")/.." && exec stet test --browser --scripts site/src/art/marks.tests
