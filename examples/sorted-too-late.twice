# Sorting only helps while each name is still a line of its own.

file "docs/usage.txt"
file "docs/install.txt"
file "docs/license.txt"

rule "too-late"
  append list "docs" | checksum | sort

rule "in-time"
  append list "docs" | sort | checksum
