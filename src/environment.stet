// The imaginary circumstances of a build.

// The clock stands still during a build, so a target doesn't depend on when its turn came.
pub data Environment { clock: Text, user: Text, lists_backward: Bool }

pub type Question = clock | user | listing(names: List<Text>)

pub fn Environment.answer(self, question: Question) -> Text {
  match question {
    :clock => "{@clock}\n"
    :user => "{@user}\n"
    :listing(names) => {
      ordered = if @lists_backward { names.reversed() } else { names }
      ordered.map(name => "{name}\n").join("")
    }
  }
}

pub const first = Environment { clock: "2024-02-29 09:00:00", user: "alice", lists_backward: false }
pub const second = Environment { clock: "2025-11-03 17:45:10", user: "bob", lists_backward: true }
