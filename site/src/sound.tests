import test_tabs { open_tab, wait }
import ./helpers/acting { call_out }

test "the sound can be turned off, and stays off" with test_tabs {
  tab = open_tab("/")
  call_out(tab, "HL")
  tab.click("Sound is on")
  tab.reload()
  expect tab.is_visible("Sound is off")
  tab.click("Sound is off")
  expect tab.is_visible("Sound is on")
}

test "a bump, a clash and a whole performance all play without an error" with test_tabs {
  tab = open_tab("/")
  for letters in ["LHRH", "HL"] {
    call_out(tab, letters)
    tab.click("Start again")
  }

  call_out(tab, "HHHR")
  wait(6s)
  expect tab.is_visible("Beat 4 of 4") and tab.is_visible("Watch")
}
