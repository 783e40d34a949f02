#!/bin/sh
# Saves in one tab while another is busy searching, and sees that nothing is erased.
exec node test/use/tabs.mjs
