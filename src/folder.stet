// The virtual folder of source files. Built targets are never in it, so a listing can't depend on
// what happens to have been built already.

pub type Folder {
  files: Map<Text, Text> = Map(),
  listings: Map<Text, Set<Text>> = Map.of_pairs([(".", Set<Text>())]),
}

pub fn Folder.new() -> Folder { Folder {} }

// A file has just one spelling. Otherwise "a" and "./a" would be one target that's built twice.
pub fn is_valid_name(name: Str) -> Bool {
  not name.contains("\n") and name.split('/').all(part => part is not ("" | "." | ".."))
}

pub fn Folder.add(edit self, name: Str, take contents: Text) {
  @files[name] = contents

  var parent = ".", start = 0
  for at, byte in name.bytes {
    if byte != '/' { continue }
    _ = @listings.get_or_insert(parent, Set()).add(name[start..at + 1])
    parent = name[..at]
    start = at + 1
  }

  _ = @listings.get_or_insert(parent, Set()).add(name[start..])
}

pub fn Folder.file(self, name: Str) -> Str? { (try @files.get(name))[..] }

pub fn Folder.has_folder(self, name: Str) -> Bool { @listings.has(name.trim_suffix("/")) }

// The names directly inside a folder, in the order in which they were added. A subfolder's name
// ends with a slash.
pub fn Folder.listing(self, name: Str) -> List<Text>? {
  (try @listings.get(name.trim_suffix("/"))).keys()
}

expect is_valid_name("a") and is_valid_name("é/.b c")
expect not is_valid_name(each("", "/a", "a/", "a//b", "./a", "a/../b", "a\nb"))

test "files are listed in the order in which they were added" {
  var folder = Folder()
  expect folder.listing(".") == []
  for name in ["src/z", "top", "src/lib/x", "src/a", "src/lib/y"] { folder.add(name, "{name}\n") }

  expect folder.listing(".") == ["src/", "top"]
  expect folder.listing("src") == ["z", "lib/", "a"]
  expect folder.listing("src/lib/") == ["x", "y"]
  expect folder.listing("top") is none and folder.file("src") is none
  expect folder.file("src/a") == "src/a\n"
}
