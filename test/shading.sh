#!/bin/sh
# Chooses and searches again for many shaded drawings, and sees that none of that takes five seconds.
exec node test/use/speed.mjs any
