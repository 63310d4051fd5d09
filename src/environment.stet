// The imaginary circumstances of a build.
import ./folder { Folder }

pub type Circumstance = clock | user | listing

pub const built_in: List<Circumstance> = [:clock, :user, :listing]

// The clock stands still during a build, so a target doesn't depend on when its turn came.
pub data Environment { clock: Text, user: Text, lists_backward: Bool }

pub data Environments {
  first: Environment = Environment {
    clock: "2024-02-29 09:00:00",
    user: "alice",
    lists_backward: false,
  },
  second: Environment = Environment {
    clock: "2025-11-03 17:45:10",
    user: "bob",
    lists_backward: true,
  },
}

// The circumstances that an experiment can change.
pub fn Environments.circumstances(self) -> List<Circumstance> { built_in }

// Each choice of the circumstances that are as in the first build, beginning with all of them.
pub fn Environments.settings(self) -> List<List<Circumstance>> {
  var all: List<List<Circumstance>> = [[]]
  for circumstance in @circumstances() { all.append(all.map(same => same + [circumstance])) }
  all.reversed()
}

pub fn Environments.make_same(edit self, circumstance: Circumstance) {
  match circumstance {
    :clock => @second.clock = @first.clock
    :user => @second.user = @first.user
    :listing => @second.lists_backward = @first.lists_backward
  }
}

pub type Question = clock | user | listing(folder: Text)

pub fn Question.circumstance(self) -> Circumstance {
  match self {
    :clock => :clock
    :user => :user
    :listing(_) => :listing
  }
}

pub fn Environment.answer(self, question: Question, files: Folder) -> Text {
  match question {
    :clock => "{@clock}\n"
    :user => "{@user}\n"
    :listing(folder) => {
      var names = files.listing(folder) else panic("only a folder that exists is asked about")
      if @lists_backward { names.reverse() }
      names.map(name => "{name}\n").join("")
    }
  }
}
