import test_tabs { becomes_true, css, open_tab }

with test_tabs

test "the sample opens with its sky burned in" {
  tab = open_tab("/")
  expect becomes_true(5s, () => tab.color_at(css("#print"), 400.0, 20.0).a == 255)
  expect tab.color_at(css("#print"), 400.0, 20.0).r < 110
}
