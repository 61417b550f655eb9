# Reads a printed manual.

# dance_in FILE. Prints the writes of the manual's dance, or nothing if it has none.
dance_in() { sed -n "s/.*--replay '\(.*\)'/\1/p" "$1"; }
