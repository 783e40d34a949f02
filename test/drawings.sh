#!/bin/sh
# Opens a link with the eight largest drawings, searches for them, and reads their printout back.
exec node test/paper/check.mjs drawings
