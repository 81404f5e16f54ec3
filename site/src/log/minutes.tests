import test_tabs { css }
import ../play { Opening }
import ../tabs { Later, legend, open_bay }
import ./helpers { two_minutes_of_ebb }

with test_tabs

test "the table has no rows before the first whole minute" with Opening = Later { seconds: 59 } {
  set_time_limit(12m)
  tab = open_bay()
  tab.press("l")
  expect tab.is_visible("The first row comes at 1:00.")
    and tab.count(css("tr[aria-rowindex] td")) == 0
}

test "the table has each minute's comings and goings, newest first"
    with Opening = Later { seconds: 121, readings: two_minutes_of_ebb() } {
  set_time_limit(12m)
  tab = open_bay()
  tab.press("l")
  expect tab.texts(css(".minutes tr"))
    == ["Time In Out In the bay", "2:00 18,500 41,200 299,972", "1:00 12,000 50,000 322,672"]

  expect tab.count(css("tr[aria-rowindex] td")) == 8
  expect legend(tab)[0] == "Tonight (inlet 21.5 m): 83.2% at 2:00"
}
