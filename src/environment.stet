// The imaginary circumstances of a build.
import ./folder { Folder }

pub type Circumstance = clock | user | listing | variable(name: Text)

pub const built_in: List<Circumstance> = [:clock, :user, :listing]

// Each variable that differs doubles the number of settings to try.
pub const max_varied = 6

// Sorts circumstances as the report's table does.
pub fn Circumstance.rank(self) -> (Int, Text) {
  match self {
    :clock => (0, "")
    :user => (1, "")
    :listing => (2, "")
    :variable(name) => (3, name)
  }
}

// The clock stands still during a build, so a target doesn't depend on when its turn came.
pub data Environment {
  clock: Text,
  user: Text,
  lists_backward: Bool,
  variables: Map<Text, Text> = Map(),  // those that are set
}

pub data Environments {
  first: Environment = Environment {
    clock: "2024-02-29 09:00:00",
    user: "alice",
    lists_backward: false,
  },
  second: Environment = Environment {
    clock: "2025-11-03 17:45:10",
    user: "bob",
    lists_backward: true,
  },
  // The environment variables that the recipe file names.
  mentioned: Set<Text> = Set(),
}

// The variables whose two values differ, in byte order.
pub fn Environments.varied(self) -> List<Text> {
  @mentioned.keys()
    .filter(name => @first.variables.get(name) != @second.variables.get(name))
    .sorted()
}

// The circumstances that an experiment can change.
pub fn Environments.circumstances(self) -> List<Circumstance> {
  built_in + @varied().map(name => Circumstance.variable(name))
}

// The circumstances that are as in the first build.
pub type Setting = List<Circumstance>

// Every setting, beginning with the first build's.
pub fn Environments.settings(self) -> List<Setting> {
  var all: List<Setting> = [[]]
  for circumstance in @circumstances() { all.append(all.map(same => same + [circumstance])) }
  all.reversed()
}

pub fn Environments.make_same(edit self, circumstance: Circumstance) {
  match circumstance {
    :clock => @second.clock = @first.clock
    :user => @second.user = @first.user
    :listing => @second.lists_backward = @first.lists_backward
    :variable(name) => @second.set(name, copy @first.variables.get(name))
  }
}

// A value of none unsets the variable.
pub fn Environment.set(edit self, name: Text, value: Text?) {
  if value is some(text) { @variables[name] = text } else { _ = @variables.swap_remove(name) }
}

pub type Question = clock | user | listing(folder: Text) | variable(name: Text)

pub fn Question.circumstance(self) -> Circumstance {
  match self {
    :clock => :clock
    :user => :user
    :listing(_) => :listing
    :variable(name) => :variable(name)
  }
}

pub fn Environment.answer(self, question: Question, files: Folder) -> Text {
  match question {
    :clock => "{@clock}\n"
    :user => "{@user}\n"
    :listing(folder) => {
      var names = files.listing(folder) else panic("only a folder that exists is asked about")
      if @lists_backward { names.reverse() }
      names.map(name => "{name}\n").join("")
    }
    :variable(name) => if @variables.get(name) is some(value) { "{value}\n" } else { "" }
  }
}
