#!/bin/sh
# Runs the built program, $PROGRAM, on large and deep recipes. It starts in an empty folder.
set -e

expect_exit() {
  expected=$1
  shift
  code=0
  "$@" > out 2> err || code=$?
  [ "$code" = "$expected" ] || { echo "$*: exited with $code, not $expected: $(cat err)"; exit 1; }
}

expect_count() {
  [ "$(grep -cF -- "$2" out)" = "$1" ] || { echo "expected $1 lines with '$2'"; exit 1; }
}

# Prints the empty files src/1 to src/$1, one on each line, and then the recipes that it's given.
with_sources() {
  for n in $(seq "$1"); do echo "file \"src/$n\""; done
  cat
}

echo "10,000 erased differences, and one cause"
with_sources 10000 > recipes <<'END'
rule "package"
  write read "all" | overwrite "At " "0"
  append user
rule "all"
  for name in list "src"
    append read "{name}.o"
rule "%.o"
  append "At {clock} {stem}"
END
expect_exit 1 "$PROGRAM" recipes
expect_count 1 'CAUSE'
expect_count 1 'CAUSE: `user`'

echo "500 causes"
with_sources 500 > recipes <<'END'
rule "package"
  write read "all" | sort
  append user
rule "all"
  for name in list "src"
    append read "{name}.o"
rule "%.o"
  append "At {clock} {stem}"
END
expect_exit 1 "$PROGRAM" recipes
expect_count 2 'CAUSE'
expect_count 1 'HARMLESS: `list "src"`'
[ "$(grep 'also a cause' out | tr ',' '\n' | wc -l)" -eq 499 ]

echo "500 targets that an overwritten name picks, and that each leak the time"
with_sources 500 > recipes <<'END'
rule "package"
  write read "all" | overwrite "By " ""
  append user
rule "all"
  for name in list "src"
    append read "{name}.o"
rule "%.o"
  append read "home/{user}/{stem}"
rule "home/%"
  append "By {stem}"
  append clock
END
expect_exit 1 "$PROGRAM" recipes
expect_count 2 'CAUSE'
expect_count 1 'CAUSE: `clock` at line 511, column 10, making home/alice/1'
expect_count 1 'HARMLESS: `user` at line 508'

echo "10,000 erased stamps, in targets that the user's name picks"
with_sources 10000 > recipes <<'END'
rule "package"
  write read "all" | overwrite "At " "0"
  append user
rule "all"
  for name in list "src"
    append read "{user}/{name}.o"
rule "%.o"
  append "At {clock} {stem}"
END
expect_exit 1 "$PROGRAM" recipes
expect_count 1 'CAUSE'
expect_count 1 'HARMLESS: `clock` at line 10008, column 15, making alice/1.o'
[ "$(grep 'also harmless' out | tr ',' '\n' | wc -l)" -eq 9999 ]

echo "10,000 rounds that only one build runs, after an erased row"
with_sources 10000 > recipes <<'END'
rule "package"
  write read "all" | overwrite "By " ""
rule "all"
  append read "notes"
rule "notes"
  me = user
  append "By {me}"
  if me | equals "bob"
    for name in list "src" | sort
      append name
END
expect_exit 1 "$PROGRAM" recipes
expect_count 1 'CAUSE'
expect_count 2 '(no line)  vs  "1"'

echo "10,000 erased ways from one lookup, and a longer one that leaks"
with_sources 10000 > recipes <<'END'
rule "package"
  write read "all" | overwrite "By " ""
rule "all"
  for name in list "src" | sort
    append read "{name}.o"
rule "%.o"
  append "By {read "who"}"
  if stem | equals "9999"
    home = "/home/{read "who"}"
    append home
rule "who"
  append user
END
expect_exit 1 "$PROGRAM" recipes
expect_count 1 'CAUSE'
expect_count 1 '9999.o, line 10010: append home'
expect_count 0 'append "By'

echo "5,000 ways that only experiments show to be erased, and one that leaks"
with_sources 5000 > recipes <<'END'
rule "package"
  write read "all" | count
rule "all"
  for name in list "src" | sort
    append read "{name}.o"
rule "%.o"
  append "<{stem}>{read "who"}" | drop "<4321>bob"
rule "who"
  append user
END
expect_exit 1 "$PROGRAM" recipes
expect_count 1 'CAUSE'
expect_count 1 '4321.o, line 5007'

# Prints recipes for a thousand sources whose path is scrubbed. It leaks from every $1th.
scrubbed_sources() {
  seq 1000 | awk -v every="$1" '{ print "file \"src/" $1 ".c\"\n  | " ($1 % every ? "plain" : "debug") }'
  cat <<'END'
vary $PWD "/one" "/two"
rule "package"
  write read "all" | replace $PWD "."
rule "all"
  for name in list "src" | sort | before ".c"
    append read "{name}.o"
rule "%.o"
  dir = $PWD
  append "Source: {dir}/{stem}.c"
  if read "src/{stem}.c" | keep "debug"
    append "Id: {dir | upper}"
END
}

for every in 10 1; do
  echo "a thousand scrubbed sources, of which one in $every leaks"
  scrubbed_sources "$every" > recipes
  expect_exit 1 timeout 10 "$PROGRAM" recipes
  expect_count 1 'CAUSE'
  expect_count 3 '"Id: /ONE"  vs  "Id: /TWO"'
  [ "$(grep 'also a cause' out | tr ',' '\n' | wc -l)" -eq $((1000 / every - 1)) ]
done

echo "a thousand targets that each leak the time, and sign with the user's name"
with_sources 1000 > recipes <<'END'
rule "package"
  write read "all" | sort
rule "all"
  for name in list "src"
    append read "{name}.o"
rule "%.o"
  append "At {clock} {stem}"
  append "Signed by {user}"
END
expect_exit 1 timeout 30 "$PROGRAM" recipes --ignore 'Signed '
expect_count 1 'CAUSE'
expect_count 1 'CAUSE: `clock`'
expect_count 0 'Signed by'
[ "$(grep 'also a cause' out | tr ',' '\n' | wc -l)" -eq 999 ]

echo "a prefix that ends inside a character"
printf 'rule "a"\n append "\303\251 {clock}"\n append user\n' > recipes
expect_exit 1 "$PROGRAM" recipes --ignore "$(printf '\303')"
expect_count 1 'CAUSE'
expect_count 1 'a DIFFERS, from byte 24'

variables='PWD HOST TZ LANG CC HOME'
leaks() { for name in $variables; do echo "  append \"$name={\$$name}\""; done; }

# Expects $1 causes within 10 seconds, once the six variables differ.
expect_six_reported() {
  for name in $variables; do echo "vary \$$name \"one\" \"other\""; done >> recipes
  expect_exit 1 timeout 10 "$PROGRAM" recipes
  expect_count "$1" 'CAUSE: `$'
}

echo "six variables, in 100 targets of one pattern that the user's name picks"
with_sources 100 > recipes <<'END'
rule "package"
  write read "all" | sort
rule "all"
  for name in list "src"
    append read "{user}/{name}.o"
rule "%.o"
END
leaks >> recipes
expect_six_reported 6
expect_count 1 'HARMLESS: `user`'

echo "six variables, in 100 rules that each read the next"
for n in $(seq 100); do
  printf 'rule "%s"\n  append read "%s"\n' "$n" "$((n + 1))"
  leaks
done > recipes
echo 'file "101"' >> recipes
expect_six_reported 600

echo "six variables, in 100 targets that one of them picks in 100 places"
{
  echo 'rule "package"'
  for n in $(seq 100); do printf '  append read "{$CC}/%s.o"\n' "$n"; done
  echo 'rule "%.o"'
  leaks
} > recipes
expect_six_reported 6
expect_count 100 'HARMLESS: `$CC`'

echo "the longest chain of the most deeply nested rules"
indent=' '
value='read stem'
{
  printf 'rule "base"\n append clock\nrule "%%x"\n'
  for depth in $(seq 30); do
    echo "${indent}for item$depth in \"a\""
    indent="$indent "
  done
  for depth in $(seq 31); do value="\"x\" | replace \"x\" \"{$value}\" | first"; done
  echo "${indent}append $value"
} > recipes
target=base
for n in $(seq 199); do target="${target}x"; done
expect_exit 1 "$PROGRAM" recipes "$target"
expect_count 1 'CAUSE: `clock` at line 2, column 9, making base'
expect_exit 2 "$PROGRAM" recipes "${target}x"
grep -q 'more than 200 targets' err

echo "the real user and time zone don't matter"
printf 'rule "a"\n append user\n append clock\n' > recipes
expect_exit 0 env USER=carol TZ=Asia/Tokyo "$PROGRAM" recipes --show first
printf 'alice\n2024-02-29 09:00:00\n' | cmp - out

echo "nor do the real environment variables"
printf 'vary $TZ "UTC" unset\nrule "a"\n append $TZ\n append $HOME\n' > recipes
expect_exit 0 env TZ=Asia/Tokyo HOME=/home/carol "$PROGRAM" recipes --show second
[ ! -s out ]

echo "10,000 stamps that only the first build overwrites"
with_sources 10000 > recipes <<'END'
rule "package"
  write read "all" | sort
  if user | equals "alice"
    write "Stub"
rule "all"
  for name in list "src"
    append read "{name}.o"
rule "%.o"
  append "At {clock} {stem}"
END
expect_exit 1 timeout 20 "$PROGRAM" recipes
expect_count 2 'CAUSE'
expect_count 3 '"At 2024-02-29 09:00:00 1"  vs  "At 2025-11-03 17:45:10 1"'
[ "$(grep 'also a cause' out | tr ',' '\n' | wc -l)" -eq 9999 ]

echo "5,000 conditions that each make only the second build drop one stamp"
with_sources 5000 > recipes <<'END'
rule "package"
  write read "all" | sort
rule "all"
  for name in list "src"
    append read "{name}.o"
rule "%.o"
  text = "{stem} {read "log"}"
  if $NEW
    text = text | drop $PWD
  append text
rule "log"
  append $PWD
vary $PWD "/one" "/two"
vary $NEW unset "1"
END
expect_exit 1 timeout 20 "$PROGRAM" recipes
expect_count 2 'CAUSE'
expect_count 1 'CAUSE: `$NEW`'
[ "$(grep 'also a cause' out | tr ',' '\n' | wc -l)" -eq 4999 ]
