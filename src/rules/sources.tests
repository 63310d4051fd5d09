// The lookups that can pick a way or stamp a row, with the one line that each gives in each build.
pub table Source | value: Str           | first: Str | second: Str {
  clock          | `clock | before "-"` | "2024"     | "2025"
  user           | "user"               | "alice"    | "bob"
  listing        | `list "." | first`   | "a"        | "b"
}
