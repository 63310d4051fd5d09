import ./blame
import ./book

test "among many lookups, one isn't pinned if it matters in some other setting" {
  reads = List.filled_by(12, n => "  append read \"{n}.o\"\n").join("")
  recipes = book.parse("""
    vary $A "one" "other"
    vary $B unset "1"
    rule "%.o"
      append read "\{$A}/\{stem}.log"
    rule "%.log"
      append clock
      if $B
        append stem | keep "/7"
    rule "out"
    {reads}
    """)
  bench = Bench(recipes, "out")
  actual = bench.actual()
  verdict = blame.assign(bench, actual)
  settings = recipes.environments.settings()
  expect with_idle_causes(bench, verdict, settings[..1]) is some(hasty)
    and hasty.any(lookup => lookup.site.target == "7.o")

  pinned = more_pins(bench, actual, verdict)?.lookups else panic("most of the names are idle")
  expect pinned == with_idle_causes(bench, verdict, settings)
  expect pinned.any(lookup => lookup.site.target == "6.o")
  expect not pinned.any(lookup => lookup.site.target == "7.o")
}
