# The last step scrubs the user's name, but misses the copy that's in capitals.

file "src/a.txt"
  | apples
file "src/b.txt"
  | bananas

rule "archive"
  write read "bundle" | replace user "builder"

rule "bundle"
  append "PACKED BY {user | upper}"
  for name in list "src" | sort | before ".txt"
    append read "{name}.obj"

rule "%.obj"
  append "{stem}, compiled in /home/{user}"
  append read "src/{stem}.txt"
