import test_tabs { css, open_tab }

with test_tabs

test "each officer is shown on their own island" {
  tab = open_tab("/")
  expect tab.texts(css(".island h3")) == ["Haldersay Home", "Norra", "Selkie Holm"]
  expect tab.texts(css(`[aria-label="Norra"] strong`)) == ["Erlend Tait", "Magnus Tait"]
  expect tab.texts(css(`[aria-label="Norra"] .family`)) == ["Family B", "Family B"]
  expect tab.count(css(`[aria-label="Selkie Holm"] .family`)) == 0
}
