#!/bin/sh
# Makes every call in JavaScript at the full period that README.md gives. Run it from the package's
# folder. It takes about 7 minutes.
exec test/javascript.sh 1
