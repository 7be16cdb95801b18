import test_tabs { css, open_tab }

with test_tabs

test "the first street has four posters, whose words have holes in them" {
  tab = open_tab("/")
  expect tab.count(css("#scene .heading")) == 4
  expect tab.texts(css("#scene .letter")).join("") == "ASPOPSILPE"
  expect tab.count(css("#scene .hole")) == 8
  expect tab.texts(css(".kerb-number")).join("") == "123456123456123456"
}
