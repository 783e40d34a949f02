#!/bin/sh
# Saves, chooses and searches again for the Well, and sees that none of that takes five seconds.
exec node test/use/speed.mjs well
