#!/bin/sh
# Tests the output and exit codes of the built program, $PROGRAM. It runs in an empty folder.
set -eu

"$PROGRAM" db init
"$PROGRAM" db create-table records id:int owner:text
"$PROGRAM" db status | grep -qF 'table records (id:int owner:text): 0 rows'
