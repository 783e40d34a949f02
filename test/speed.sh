#!/bin/sh
# Chooses drawings that are hard to place, and sees that the page is never held up for five seconds.
exec node test/use/speed.mjs
