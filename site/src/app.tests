import test_tabs { open_tab }

with test_tabs

test "an unknown address leads back to the points" {
  tab = open_tab("/nowhere")
  tab.click("Back to the points")
  expect tab.address() == "/"
}
