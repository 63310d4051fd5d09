test "there's a setting for each choice of circumstances, and the first is the first build" {
  environments = Environments {}
  settings = environments.settings()
  expect Set.of(settings).size == 8 and settings.size == 8
  expect settings[0] == [:clock, :user, :listing]
}
