import test_tabs { css, wait }
import ./helpers { open_page, reload, status }

with test_tabs

test "a reload keeps the pulses and ends the spark, and an empty eel then takes its whole nap" {
  set_time_limit(120s)
  tab = open_page()
  for _ in 0..2 { tab.click("Tickle") }
  reload(tab)
  expect status(tab) == "3 pulses left."
  expect tab.texts(css(".lamp")) == List.filled(8, Text("0%"))

  for _ in 0..3 { tab.click("Tickle") }
  reload(tab)
  expect status(tab) == "Empty. The eel must rest."
  expect not tab.has_text(css(".stage"), "Tickle me!")
  wait(4500ms)
  tab.click("Tickle")
  expect status(tab) == "Empty. The eel must rest."
    and tab.has_text(css(".stage"), "I need a rest!")
  wait(1s)
  expect status(tab) == "5 pulses left."
}
