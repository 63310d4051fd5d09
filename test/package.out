         first build          second build
clock    2024-02-29 09:00:00  2025-11-03 17:45:10
user     alice                bob
listing  as declared          reversed

The first build made:  header, index, expanded/greeting.txt, expanded/main.txt, package
The second build made: header, index, expanded/greeting.txt, expanded/main.txt, package

package DIFFERS, from byte 27
    Packer: nobody
  - Indexed 2024-02-29 09:00:00
  + Indexed 2025-11-03 17:45:10
    greeting.txt
    main.txt
    ...

  CAUSE: `clock` at line 19, column 20, making index
    Traced back from the output:
      package, line 11: append read "index" | sort
        "Indexed 2024-02-29 09:00:00"  vs  "Indexed 2025-11-03 17:45:10"
      index, line 19: append "Indexed {clock}"
        "Indexed 2024-02-29 09:00:00"  vs  "Indexed 2025-11-03 17:45:10"
    It saw "2024-02-29 09:00:00" in the first build, and "2025-11-03 17:45:10" in the second.

  HARMLESS: `user` at line 15, column 20, making header
    Its difference is gone after `overwrite` at line 10, column 26, making package.

  HARMLESS: `list "src"` at line 18, column 10, making index
    Its difference is gone after `sort` at line 11, column 25, making package.
