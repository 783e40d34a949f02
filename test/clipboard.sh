#!/bin/sh
# Copies a link in a browser that refuses the clipboard, and sees that the page says so.
exec node test/use/clipboard.mjs
