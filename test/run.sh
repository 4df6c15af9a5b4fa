#!/bin/sh
# Tries the built program, $PROGRAM, on real files. It runs in an empty folder.
set -eu

mkdir cards
printf 'item,pack_size\ngloves,100\n' > items.csv
printf 'date,entry,quantity,expiry,order\n2020-01-01,counted,70,2020-06,\n' > cards/gloves.csv
"$PROGRAM" status | grep -q '^gloves  *0  *70  *0  *0  OUT$'
