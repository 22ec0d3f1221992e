import test_tabs { BrowserTab, css, open_tab, wait }

// In a test, each of a worker's jobs takes this long.
pub fn finish_search() { wait(10ms) }

// The page as it first opens, with a gastroscope that's 6.65 mm wide.
pub fn open_page() -> BrowserTab {
  tab = open_tab("/")
  finish_search()
  tab
}

// The page with just these parts in the tube.
pub fn open_with(titles: [Str]) -> BrowserTab {
  tab = open_tab("/")
  start_from(tab, "Empty tube")
  for title in titles { choose(tab, "Add {title}") }

  tab
}

pub fn start_from(tab: BrowserTab, preset: Str) {
  tab.click("Start from")
  choose(tab, preset)
}

// Clicks something, and waits for the search that follows.
pub fn choose(tab: BrowserTab, target: Str) {
  tab.click(target)
  finish_search()
}

pub fn headline(tab: BrowserTab) -> Text { tab.texts(css("#diameter")).join("") }

pub fn drawn_tags(tab: BrowserTab) -> List<Text> { tab.texts(css("#stage .tag")) }

// Where a part is drawn on the stage, in the drawing's units.
pub fn drawn_at(tab: BrowserTab, part: Str) -> Text { tab.attribute(part, "transform") else "" }

// Types in a field, and waits for the search that follows.
pub fn enter(tab: BrowserTab, field: Str, text: Str) {
  tab.type(field, text)
  tab.press("enter")
  finish_search()
}

pub fn pin(tab: BrowserTab, part: Str, x: Str, y: Str) {
  tab.focus(part)
  enter(tab, "X", x)
  enter(tab, "Y", y)
}

// Waits for every search that runs in the background.
pub fn finish_studies() { wait(1s) }
