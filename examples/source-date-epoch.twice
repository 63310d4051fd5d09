# The manual is dated by the clock, unless SOURCE_DATE_EPOCH says when its source last changed.
# Try `--set SOURCE_DATE_EPOCH=1700000000`.

file "manual.txt"
  | Run hello to be greeted.

rule "manual"
  append read "manual.txt"
  if $SOURCE_DATE_EPOCH
    append "Dated {$SOURCE_DATE_EPOCH}"
  else
    append "Dated {clock}"
