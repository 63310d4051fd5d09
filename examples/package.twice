# Three things differ between the builds, but only one of them spoils the package.

file "src/main.txt"
  | include greeting.txt
  | Goodbye.
file "src/greeting.txt"
  | Hello.

rule "package"
  append read "header" | overwrite "Packer: " "nobody"
  append read "index" | sort
  append read "expanded/main.txt"

rule "header"
  append "Packer: {user}"

rule "index"
  append list "src"
  append "Indexed {clock}"

# A pattern rule. It learns what else it needs by reading the source.
rule "expanded/%"
  for line in read "src/{stem}"
    name = line | after "include "
    if name
      append read "expanded/{name}"
    else
      append line
