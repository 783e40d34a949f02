#!/bin/sh
# Prints atlases in Chromium, and reads the paper back.
exec node test/paper/check.mjs stars
