import test_tabs { css, open_tab }

with test_tabs

test "a first visit shows the sample's lines" {
  tab = open_tab("/")
  expect tab.texts(css(".name"))[..2] == ["Standing desk", "Task chair"]
  expect tab.texts(css(".quantity")) == ["24", "40", "2", "48", "24", "1", "1"]
  expect tab.texts(css(".cost"))[..2] == ["Cost $690.00", "Cost $372.00"]
  expect tab.texts(css(".floor"))[..2] == ["$960.00", "$540.00"]
  expect tab.texts(css(".list-price"))[..2] == ["$1,149.00", "$649.00"]
  expect tab.texts(css(".table-total")) == ["$73,000.00"]
}
