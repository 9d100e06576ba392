#!/bin/sh
# Times the built program, $PROGRAM, on the grid of 180 blocks. Run it in an empty folder.
exec "$(dirname "$0")/../test/grids.py" 9
