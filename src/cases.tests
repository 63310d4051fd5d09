// What the tests of blame share: a way to judge some recipes, and ways to list the verdicts. Lines
// are numbered as in a report, so the recipes' first line is line 1.
import ./book { Book }
import ./divergence { Pair }
import ./explain
import ./findings { Findings }
import ./ignoring { Ignored }
import ./sites { Lookup }

// Declarations go after the recipes, so that they don't shift their lines.
const two_files = """
  file "b"
  file "a"
  """

// $OLD is only set in the first build, and $NEW in the second.
pub const old_and_new = """
  vary $OLD "1" unset
  vary $NEW unset "1"
  file "a"
  file "b"
  """

// The rule for "out". Its body begins on line 2.
pub fn in_rule(body: [Str]) -> List<Text> { ["rule \"out\""] + body.map(line => "  {line}") }

pub fn book_of(recipes: [Str], declarations: Str = two_files) -> Book {
  book.parse("{recipes.join("\n")}\n{declarations}")
}

pub fn lines_of(lookups: [Lookup]) -> List<Int> { lookups.map(lookup => lookup.site.place.line) }

// Some recipes, with the findings on one goal.
pub data Case { recipes: Book, found: Findings }

pub fn Case.new(take recipes: Book, goal: Str = "out", ignoring: [Str] = []) -> Case {
  ignored = Ignored { prefixes: ignoring.map(prefix => copy prefix.bytes) }
  found = findings.investigate(recipes, goal, ignored)
  Case { recipes, found }
}

pub fn judge(recipes: [Str]) -> Case { Case(book_of(recipes)) }

pub fn judge_with(declarations: Str, recipes: [Str]) -> Case {
  Case(book_of(recipes, declarations))
}

// The part of the report that gives the findings.
pub fn Case.text(self) -> Text { explain.findings(@recipes, @found) }

// Each verdict, with its line and its first target, as in "cause 2 out". If a filter erased a
// harmless lookup, that's named too, as in "harmless 3 log by sort".
pub fn Case.verdicts(self) -> List<Text> {
  @found.causes.map(each => "cause {place(each.lookup)}") + @found.harmless.map(each => {
    if each.ending is :evened_out(Pair { action: :filter(filter), .. }) {
      "harmless {place(each.lookup)} by {filter.name}"
    } else {
      "harmless {place(each.lookup)}"
    }
  })
}

fn place(lookup: Lookup) -> Text { "{lookup.site.place.line} {lookup.site.target}" }

pub fn Case.cause_lines(self) -> List<Int> { lines_of(@found.causes.map(each => each.lookup)) }

pub fn Case.harmless_lines(self) -> List<Int> { lines_of(@found.harmless.map(each => each.lookup)) }

// A generated recipe names its lookups in comments. A line that has none gives "".
pub fn Case.comments_on(self, numbers: [Int]) -> List<Text> {
  numbers.map(number => "{@recipes.line(number).cut_text("# ").1 else ""}")
}

// The lines on the first cause's route, from the output back.
pub fn Case.traced_lines(self) -> List<Int> {
  steps = @found.causes[0].route.filter(pair => pair.action is not :finish)
  var numbers: List<Int> = steps.map(pair => pair.key.site.place.line).reversed()
  numbers.dedup()
  numbers
}
