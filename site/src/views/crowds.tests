import test_tabs { css, open_tab }
import ../playing { open_day }

with test_tabs

test "from 5:00 the page lists all of the day's crowds" {
  expect open_tab("/").texts(css(".crowds li > *")) == [
    "5:40", "3 field hands, for baguettes",
    "6:40", "3 neighbors, for loaves",
    "7:40", "3 schoolchildren, for buns",
  ]
  expect open_day("tuesday").texts(css(".crowds .who")).last() == "4 coach travelers, for custards"
  expect open_day("sunday").texts(css(".crowds li:nth-child(5) > *"))
    == ["9:40", "6 carters, for baguettes"]
}
