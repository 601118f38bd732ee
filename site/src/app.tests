import test_tabs { BrowserTab, css, open_tab, wait }

with test_tabs

fn open_page() -> BrowserTab {
  tab = open_tab("/")
  tab.set_frame_rate(10)
  tab
}

fn status(tab: BrowserTab) -> Text { tab.texts(css(".tickler p")).join("") }

test "each tickle spends one pulse, and an empty eel has to rest before the next" {
  tab = open_page()
  expect status(tab) == "5 pulses left."
  for left in ["4 pulses", "3 pulses", "2 pulses", "1 pulse"] {
    tab.click("Tickle")
    expect status(tab) == "Sparking! {left} left."
  }

  expect tab.count(css(".pulses .stored")) == 1
  tab.click("Tickle")
  expect status(tab) == "Last spark! Then a nap."
  wait(6500ms)
  tab.press("enter")
  expect status(tab) == "Empty. The eel must rest." and tab.count(css(".pulses .stored")) == 0
  wait(4s)
  expect status(tab) == "Empty. The eel must rest."
  wait(1s)
  expect status(tab) == "5 pulses left." and tab.count(css(".pulses .stored")) == 5
}
