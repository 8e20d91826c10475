// site/test/directions.mjs sees where Chromium draws the other names.
test "a name that runs from left to right is drawn with nothing added" {
  for name in ["", "Sione ʻAkau", "Σοφία", "山田 太郎"] { expect isolated(name) == name }
}
