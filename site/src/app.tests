import test_tabs { css, open_tab }
import ./fixtures { expenses_field, open_sheet }

with test_tabs

test "the example is all understood, but for the expense that matches no flat" {
  expect open_tab("/").texts(css(".margin")) == [
    "₹54,000.00", "₹48,500.00", "₹1,12,340.00", "₹18,640.00", "₹13,920.00", "₹8,000.00", "₹800.00",
    "Not billed",
  ]
}

test "what's typed outlasts a reload" {
  tab = open_sheet()
  tab.type(expenses_field, "Paint ₹60 shared equally")
  tab.reload()
  expect tab.value(expenses_field) == "Paint ₹60 shared equally"
}
