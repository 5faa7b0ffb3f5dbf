import test_tabs { open_tab, wait }
import ./helpers/player { add_cards }
import ./helpers/recipes { losing }

with test_tabs

test "the sound starts on, and stays off once it's turned off" {
  tab = open_tab("/")
  expect tab.attribute("Sound", "aria-pressed") == "true"
  tab.click("Sound")
  tab.reload()
  expect tab.attribute("Sound", "aria-pressed") == "false"
}

// A test can't listen, but the page would panic if the browser refused a note.
test "a whole game can be played with the sound on" {
  set_time_limit(120s)
  tab = open_tab("/?deal=1")
  add_cards(tab, losing)
  tab.click("Rewind")
  tab.click("Add to the left end")
  tab.click("Play the tape")
  wait(28s)
  expect tab.is_visible("Demo tape: 52")
}
