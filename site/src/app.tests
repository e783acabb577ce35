import test_tabs { css, open_tab }

with test_tabs

test "the first visit shows the sample hospital, with a cart at every stage" {
  tab = open_tab("/")
  expect tab.count(css(".cart")) == 14 and tab.count(css(".sector")) == 9
  for stage in ["store", "ward", "pickup", "washing"] {
    expect tab.count(css(".cart[data-stage={stage}]")) > 0
  }
}
