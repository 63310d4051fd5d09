# The last step scrubs the build path, but a checksum has already been made from it.
# Try `--set PWD=/build`, which builds in the same place both times.

vary $PWD "/home/alice/hello" "/tmp/build-7"

file "main.c"
  | int main() {}

rule "package"
  write read "main.o" | replace $PWD "."

rule "main.o"
  dir = $PWD
  append "Source: {dir}/main.c"
  append "Build id: {dir | checksum}"
  append read "main.c"
