// Helpers that do to the page what a player does.
import test_tabs { BrowserTab, css, open_blank_tab, open_tab, wait }
import ../rules/answers { called }
import ../rules/link
import ../rules/puzzle { Puzzle }

// The simulated browser has no sound, so a test that left it on would move to Chromium.
pub fn open_muted(address: Str = "/", browser: Str = "tab") -> BrowserTab {
  tab = open_tab(address, browser: browser)
  tab.store(:local, "dancers-a-beat-behind.sound", "false")
  tab
}

pub fn open_on_phone() -> BrowserTab {
  tab = open_blank_tab(browser: "phone")
  tab.add_touch_screen()
  tab.resize(390, 700)
  tab.store(:local, "dancers-a-beat-behind.sound", "false")
  tab.visit("/")
  tab
}

pub fn call_out(tab: BrowserTab, letters: Str) {
  for call in called(letters) { tab.click(call.label) }
}

pub fn press_all(tab: BrowserTab, keys: Str) {
  for key in keys.words() { tab.press(key) }
}

// Presses whatever is at this point of the target, where `tab.click` would need a control.
pub fn click_at(tab: BrowserTab, target: Str, x: F64, y: F64) {
  tab.point_at(target, x, y)
  tab.pointer_down()
  tab.pointer_up()
}

pub fn numbered(number: Int) -> Text { css(".ribbon [aria-label^='Call {number}:']") }

pub fn offered(label: Str) -> Text { css(".offer [role=menuitemradio]", text: label) }

pub fn change(tab: BrowserTab, number: Int, label: Str) {
  tab.click(numbered(number))
  tab.click(offered(label))
}

pub fn choose(tab: BrowserTab, label: Str) {
  tab.click("Dances")
  tab.click(label)
}

pub fn open_at(title: Str) -> BrowserTab {
  tab = open_muted()
  choose(tab, title)
  tab
}

// Returns a tab whose player has a best of six calls, and is three calls into beating it.
pub fn halfway_to_gold() -> BrowserTab {
  tab = open_muted()
  call_out(tab, "LRHHHR")
  tab.press("r")
  call_out(tab, "HHH")
  tab
}

pub fn link_to(sent: Puzzle) -> Text { "/?puzzle={link.write_puzzle(sent)}" }

// Follows a link, and waits for its par to be worked out.
pub fn follow(tab: BrowserTab, address: Str) {
  tab.visit(address)
  wait(100ms)
}

// Answers the question that the page has asked.
pub fn answer(tab: BrowserTab, label: Str) { tab.click(css(".confirm button", text: label)) }

pub fn begin_draft(tab: BrowserTab, letters: Str = "") {
  choose(tab, "Make a dance")
  tab.click("Call the steps")
  call_out(tab, letters)
}

pub fn keep_as(tab: BrowserTab, name: Str) {
  tab.type("Title", name)
  tab.click("Keep this dance")
  wait(100ms)
}

pub fn remove_dance(tab: BrowserTab, name: Str, reply: Str = "Remove") {
  choose(tab, "Remove {name}")
  expect tab.is_visible("Remove “{name}”?")
  answer(tab, reply)
  tab.click("Close")
}

// The top left spot is 1, 1.
pub fn spot(column: Int, row: Int) -> Text { css("[aria-label^='Column {column}, row {row}:']") }

// These are the picture's own units, as `middle_of` gives them.
pub fn point_in_picture(tab: BrowserTab, x: Int, y: Int) {
  tab.point_at(css(".stage"), F64(x), F64(y))
}

// Where a dancer's hat is drawn, from the middle of their spot. It's over the spot behind.
pub const hat = (0, -56)

pub fn setting_out(dance: Str = "Shepherd’s Hey") -> BrowserTab {
  tab = open_at(dance)
  choose(tab, "Make a dance")
  tab
}

// Presses a button that copies a link, and returns where that leads on its site. A friend's browser
// can't follow one that names no site.
pub fn copied_link(tab: BrowserTab, button: Str = "Copy link") -> Text {
  // A result's buttons take no press at first.
  wait(1s)
  tab.click(button)
  (scheme, rest) = (tab.copied() else "").cut_text("://")
  (host, path) = (rest else "").cut('/')
  expect scheme is "http" | "https" and not host.is_empty()
  "/{path else ""}"
}
