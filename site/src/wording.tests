// A failed search is reported as no fit found, and never as impossible. Each place where one can
// show is read back word for word, and the rest of the page is searched for anything stronger.
import sim { always }
import test_tabs { BrowserTab, css, wait }
import ./helpers { choose, enter, finish_studies, headline, open_with, pin, prices, start_from }

const overstatements = [
  "possib", "feasib", "can't", "can’t", "cannot", "can not", "won't", "won’t", "will not", "never",
  "unable", "n't fit", "not fit", "nothing fits", "no room", "no way", "no solution", "no layout",
  "exists", "n't exist", "not exist", "too big", "too large", "too wide", "too small", "too tight",
]

fn overstates(text: Str) -> Bool {
  rest = text.lower_ascii().replace("no fit found", "")
  rest.contains("no fit") or overstatements.any(words => rest.contains(words))
}

test overstates {
  "Impossible"                     => true
  "These parts don't fit."         => true
  "No fit"                         => true
  "No fit found, and none exists." => true
  "There's still no fit found."    => false
}

// Takes the steps and lets every search finish, reading the whole screen all the while.
fn watch(tab: BrowserTab, steps: fn()) {
  always(
    () => not overstates(tab.screen()),
    () => {
      steps()
      finish_studies()
    },
  )
}

// The upper wire is pinned below the axis.
fn open_miss() -> BrowserTab {
  tab = open_with(["Up/down wires", "1.2 mm channel"])
  watch(tab, () => pin(tab, "WU Up/down wires", "2", "-2"))
  tab
}

test "the workbench says no fit found, and offers to search on" with test_tabs {
  tab = open_miss()
  if each(false, true) { watch(tab, () => tab.reload()) }
  expect tab.texts(css(".readout > *")) == ["Smallest tip found", "No fit found"]
  expect tab.texts(css(".findings h2, .findings p")) == [
    "No fit found",
    "The search didn't find a layout that keeps every rule, though one may still exist. The drawing shows its nearest attempt, which misses these:",
    "Search longer, or give it more freedom with fewer pins, fewer rules or more slack.",
  ]
  expect tab.count(css(".dimension, .waterfall, .trade-off, .savings")) == 0
  expect prices(tab).join("") == ""

  watch(tab, () => tab.click("Rules"))
  expect tab.is_visible("Not met")
  watch(tab, () => tab.click("Search longer"))
  expect tab.is_visible("There's still no fit found.") and not tab.is_disabled("Search longer")
}

test "a price says no fit found, and the part can still be added" with test_tabs {
  // A second light goes opposite the first, and nothing is opposite the axis.
  tab = open_with(["Hotaru Slim"])
  watch(tab, () => pin(tab, "L1 Hotaru Slim", "0", "0"))
  expect tab.texts(css("#price-fiber_slim, #price-fiber_bright, #price-led")) == ["no fit found"; 3]
  expect prices(tab).count(price => price == "no fit found") == 3
  watch(tab, () => tab.click("Add Akari LED"))
  expect headline(tab) == "No fit found"
}

test "the chart says no fit found, at some widths or at all of them" with test_tabs {
  tab = open_with(["1.2 mm channel", "2.0 mm channel"])
  pin(tab, "T1 1.2 mm channel", "-1.5", "0")
  watch(tab, () => pin(tab, "T2 2.0 mm channel", "1", "0"))
  expect tab.texts(css(".outcome"))
    == ["5.20", "5.20", "5.40", "5.80", "no fit found", "no fit found", "no fit found"]
  expect tab.texts(css(".trade-off .hint"))
    == ["The widest found to fit Ø 6.00 is the 2.8 mm channel. Click a point to swap T2."]

  tab.click("Target and walls")
  watch(tab, () => enter(tab, "Target diameter", "5"))
  expect tab.texts(css(".trade-off .hint"))
    == ["No fit found within Ø 5.00 at any width. Click a point to swap T2."]
  expect tab.texts(css(".readout .badge")) == ["No fit found within target: 0.20 mm over"]
  watch(tab, () => tab.click("Swap to 4.2 mm channel"))
  expect headline(tab) == "No fit found"
}

test "the chart says nothing of a width that it hasn't tried yet" with test_tabs {
  tab = open_with(["1.2 mm channel", "Suction"])
  expect tab.texts(css(".outcome")) == ["…"; 7]
  wait(10ms)
  expect tab.texts(css(".outcome")).join(" ") == "… … … … … … 7.21"
  expect tab.texts(css(".trade-off .hint")) == ["Trying each width… Click a point to swap T1."]
}

test "the sheet says no fit found, but not while the search is running" with test_tabs {
  tab = open_miss()
  tab.click("Add Suction")
  tab.click("Concept sheet")
  expect tab.texts(css("main")) == ["Packing… Still searching"]
  watch(tab, () => {})
  expect tab.texts(css("main"))
    == ["No fit found, so there's no sheet yet. The workbench shows what was missed."]
}

test "a sheet that's over its target says that a smaller tip may exist" with test_tabs {
  tab = open_with(["2.8 mm channel", "2.8 mm channel"])
  watch(tab, () => tab.click("Concept sheet"))
  expect tab.texts(css(".paper .badge")) == ["No fit found within target: 1.01 mm over"]
  expect tab.has_text(
    css(".paper footer"),
    "the smallest tip that the search found, and a smaller one may exist.",
  )
}

test "the shortlist says no fit found of a saved layout that the judge refuses" with test_tabs {
  set_time_limit(120s)
  tab = open_with(["Suction"])
  tab.click("Keep")
  choose(tab, "Add Suction")
  tab.click("Keep")

  // Pricing this one won't come across the refused design, and remember a fit for it.
  start_from(tab, "Slim bronchoscope")
  saved = tab.stored(:local, "shortlist") else panic("nothing was saved")
  tab.store(:local, "shortlist", saved.replace(`"diameter":2600`, `"diameter":2590`))
  tab.reload()
  watch(tab, () => tab.click("Shortlist (2)"))

  // The other isn't compared with a diameter that was refused.
  expect tab.texts(css(".card strong, .card .badge")) == ["Ø 4.61 mm", "thinnest", "No fit found"]

  // It was only a miss, and a search puts it right.
  watch(tab, () => tab.click(css(".card:last-child button", text: "Open")))
  expect headline(tab) == "No fit found"
  watch(tab, () => tab.click("Search longer"))
  expect headline(tab) == "Ø 2.60 mm" and tab.is_visible("Found a fit at Ø 2.60 mm.")
}

test "the shortlist doesn't say no fit found of a saved draft" with test_tabs {
  tab = open_with(["Suction"])
  tab.click("Keep")
  saved = tab.stored(:local, "shortlist") else panic("nothing was saved")
  tab.store(:local, "shortlist", saved.replace(`"is_draft":false`, `"is_draft":true`))
  watch(tab, () => tab.click("Shortlist (1)"))
  expect tab.texts(css(".card strong, .card .badge")) == ["Not packed yet"]
  choose(tab, "Open")
  expect headline(tab) == "Ø 2.60 mm"
}

const views = embed "views/"
const shared_words: [u8] = embed "wording.stet"

// This reaches labels, tooltips, and views that are added later.
test "no text in any view says more than that no fit was found" {
  var lines = List<Text>()
  for source in views
        .filter(((name, _)) => name.ends_with(".stet"))
        .map(((_, bytes)) => bytes.utf8_lossy())
      + [shared_words.utf8_lossy()] {
    for line in source.lines() {
      if line.has('"') and not line.trim().starts_with("//") { lines.push(line.trim()) }
    }
  }

  expect lines.has(`<h2>"No fit found"</h2>`)
  expect lines.filter(line => overstates(line)) == []
}
