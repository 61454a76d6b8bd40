import test_tabs { css, open_tab }

with test_tabs

test "the web begins with the wire, and six experiments that are ready" {
  tab = open_tab("/")
  expect tab.count(css(".node")) == 37
  expect tab.texts(css("[data-standing=secret] .caption")) == ["You · secret"]
  expect tab.count(css(".node[data-standing=ready]")) == 6
}
