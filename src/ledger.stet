// The record of one run: which targets have been built, and which are in progress. The claims in
// build.stet say that a recipe only gets another target's contents from here.

pub data Product { position: Size, contents: Text, reads: List<Text> }
pub data Job { target: Text, reads: List<Text> }

pub type Ledger {
  // Every target whose recipe was started, once for each time.
  pub readonly started: List<Text> = [],
  // The finished targets. A position counts the ones that were finished earlier.
  pub readonly products: Map<Text, Product> = Map(),
  // Each job is waiting for the next, and the last one is running.
  pub readonly jobs: List<Job> = [],
}
  // No target is built twice.
  claim every target in @started { @started.count(each => each == target) == 1 }
  // A target is finished after every target that it reads.
  claim every _, product in @products {
    every input in product.reads {
      @products.has(input) and @products[input].position < product.position
    }
  }
  claim every _, product in @products { product.position < @products.size }
  claim every job in @jobs {
    every input in job.reads { @products.has(input) }
  }
  claim every target in @started {
    @products.has(target) or any job in @jobs { job.target == target }
  }
  claim every job in @jobs { not @products.has(job.target) }
  claim every i in 0..@jobs.size {
    every j in 0..i { @jobs[i].target != @jobs[j].target }
  }

pub fn Ledger.new() -> Ledger { Ledger {} }

pub spec fn Ledger.is_running(self, target: Str) -> Bool {
  @jobs.size > 0 and @jobs[@jobs.size - 1].target == target
}

// Whether the running job has read this target, and got these contents.
pub spec fn Ledger.has_read(self, target: Str, contents: Str) -> Bool {
  @jobs.size > 0
    and @jobs[@jobs.size - 1].reads.has(target)
    and @products.get(target) is some(product)
    and product.contents == contents
}

// Whether this has all that an earlier ledger had, with the same jobs in progress.
pub spec fn Ledger.continues(self, earlier: Ledger) -> Bool {
  (every target in earlier.started { @started.has(target) })
    and (every target, product in earlier.products { @products.get(target) == product })
    and @jobs.size == earlier.jobs.size
    and every at, job in earlier.jobs {
      @jobs[at].target == job.target and every input in job.reads { @jobs[at].reads.has(input) }
    }
}

pub type Start = started | already_built | in_progress

pub fn Ledger.start(edit self, target: Text) -> Start {
  claim if (old @started).has(target) { result != :started }
  claim @started == if result == :started { old @started + [target] } else { old @started }
  claim identical(@products, old @products)
  claim @jobs
    == if result == :started { old @jobs + [Job { target, reads: [] }] } else { old @jobs }
  claim (result == :already_built) == @products.has(target)

  if @products.has(target) { return :already_built }
  if @jobs.any(job => job.target == target) { return :in_progress }

  @started.push(target)
  @jobs.push(Job { target, reads: [] })
  :started
}

// Gives the running job a finished target's contents, and records that it read them.
pub fn Ledger.read_product(edit self, target: Text) -> Text {
  require @products.has(target) and not @jobs.is_empty()
  claim result == @products[target].contents
  claim identical(@products, old @products)
  claim @has_read(target, result) and @continues(old self)

  @jobs[@jobs.size - 1].reads.push(target)
  @products[target].contents
}

// Ends the running job.
pub fn Ledger.finish(edit self, take contents: Text) {
  require not @jobs.is_empty()

  // What's been built never changes.
  claim every target, product in old @products { @products.get(target) == product }

  // The product has the job's contents, and all that it read.
  spec job = (old @jobs)[old @jobs.size - 1]
  claim @products.get(job.target) is some(made)
    and made.contents == old contents
    and made.reads == job.reads
  claim @jobs == (old @jobs)[..old @jobs.size - 1] and @started == old @started

  Job { target, reads } = @jobs.pop() else panic("a job is running")
  position = @products.size
  @products[target] = Product { position, contents, reads }
}

test "a target is started once, and finished after what it reads" {
  var ledger = Ledger()
  expect ledger.start("all") == :started
  expect ledger.start("part") == :started
  expect ledger.start("all") == :in_progress
  ledger.finish("text\n")
  expect ledger.start("part") == :already_built
  expect ledger.read_product("part") == "text\n"
  ledger.finish("")

  expect ledger.started == ["all", "part"] and ledger.products.keys() == ["part", "all"]
  expect ledger.products["all"] == Product { position: 1, contents: "", reads: ["part"] }
}
