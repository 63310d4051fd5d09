test "there's a setting for each choice of circumstances, and the first is the first build" {
  environments = Environments {}
  settings = environments.settings()
  expect Set.of(settings).size == 8 and settings.size == 8
  expect settings[0] == [:clock, :user, :listing]
}

test "only a variable that differs is a circumstance to try" {
  var environments = Environments { mentioned: Set.of(["Z", "SAME", "UNSET", "A"]) }
  for name in ["Z", "SAME", "A"] { environments.first.set(name, "") }
  environments.second.set("SAME", "")
  expect environments.circumstances() == built_in + [:variable("A"), :variable("Z")]
  expect Set.of(environments.settings()).size == 32
}
