#!/bin/sh
# Prints atlases that have the longest legends, and reads the paper back.
exec node test/paper/check.mjs legends
