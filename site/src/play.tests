import random
import test_tabs { BrowserTab, css, wait }
import ./helpers { open_page, reload, status }
import ./rules/tricks { Trick }

with test_tabs

test "a reload keeps the pulses and ends the spark, and an empty eel then takes its whole nap" {
  set_time_limit(120s)
  tab = open_page()
  for _ in 0..2 { tab.click("Tickle") }
  reload(tab)
  expect status(tab) == "3 pulses left."
  expect tab.texts(css(".lamp")) == List.filled(8, Text("0%"))

  for _ in 0..3 { tab.click("Tickle") }
  reload(tab)
  expect status(tab) == "Empty. The eel must rest."
  expect not tab.has_text(css(".stage"), "Tickle me!")
  wait(4500ms)
  tab.click("Tickle")
  expect status(tab) == "Empty. The eel must rest."
    and tab.has_text(css(".stage"), "I need a rest!")
  wait(1s)
  expect status(tab) == "5 pulses left."
}

type Step = tickle | rest | reload | start_over | undo | open(Trick) | make

// The eel as a child would count it. Its times are in milliseconds.
data Count { pulses: Int = 5, spark: Int = 0, napped: Int = 0 }

fn take_step(tab: BrowserTab, edit count: Count, step: Step) {
  match step {
    :tickle => {
      tab.press("t")
      if count.pulses > 0 {
        count = Count { pulses: count.pulses - 1, spark: count.spark + 6000 }
      }
    }
    :rest => {
      wait(2800ms)
      if count.pulses == 0 { count.napped += max(0, 2800 - count.spark) }
      count.spark = max(0, count.spark - 2800)
      if count.napped >= 5000 { count = Count {} }
    }
    :reload => {
      reload(tab)
      count = Count { pulses: count.pulses }
    }
    :start_over => tab.click("Start over")
    :undo => if tab.is_visible("Undo") { tab.click("Undo") }
    :open(trick) => tab.click(trick.title)
    :make => for button in ["Back to Workshop", "Copy to Workshop", "Try it"] {
      if tab.is_visible(button) { tab.click(button) }
    }
  }

  expect tab.count(css(".pulses .stored")) == count.pulses
  expect status(tab).lower_ascii().contains("spark") == (count.spark > 0)
}

// A page is too slow for hundreds of generated runs, so this draws one for each number of pulses.
test "whatever is done in a lone tab, only a tickle takes a pulse, and only a nap gives any" {
  set_time_limit(300s)
  spent = each(0..=5)
  tab = open_page()
  var count = Count {}, dice = random.new(u64(spent))
  for _ in 0..spent { take_step(tab, edit count, :tickle) }
  for _ in 0..2 {
    next = Trick.all[dice.below(Trick.all.size)]
    var steps: List<Step> = [:tickle, :rest, :rest, :reload, :start_over, :undo, :open(next), :make]
    dice.shuffle(edit steps)
    for step in steps { take_step(tab, edit count, step) }
  }

  take_step(tab, edit count, :reload)
}

test "a nap that was finished isn't taken again after a reload, but half of one is" {
  set_time_limit(120s)
  tab = open_page()
  var count = Count {}
  for _ in 0..5 { take_step(tab, edit count, :tickle) }
  steps: List<Step> = [:reload, :rest, :reload, :rest, :rest, :reload]
  for step in steps { take_step(tab, edit count, step) }
  expect status(tab) == "5 pulses left."
}
