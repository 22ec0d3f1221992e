import test_tabs { BrowserTab, css }
import ./helpers { choose, come_to_rest, finish_search, headline, open_with, own, stock, unlisted }

with test_tabs

test "an own part is priced as soon as it's listed, and can be added or swapped to" {
  tab = open_with(["Suction"])
  come_to_rest(tab)
  drain = own(:service, "Drain", :tube(500, 50))
  stock(tab, [drain])
  come_to_rest(tab)

  // It adds its 0.60 and a wall, and the search's margin rounds that up.
  expect tab.texts(css("#price-{drain.id()}")) == ["+0.81"]
  choose(tab, "Add Drain")
  expect headline(tab) == "Ø 3.41 mm" and unlisted(tab) == []
  tab.focus("S1 Suction")
  expect tab.texts(css(".model option"))
    == ["Forward water", "Suction", "Drain (Own, Ø 0.60, bore 0.50, liner 0.05)"]
  tab.type("Model", drain.id())
  finish_search()
  expect headline(tab) == "Ø 2.21 mm" and tab.is_visible("S1 Drain")
}

test "own parts that can't be read get a notice, and the concepts that have them still open" {
  tab = open_with([])
  stock(tab, [own(:light, "Hikari", :round(1000))])
  choose(tab, "Add Hikari")
  tab.click("Keep")
  saved = tab.stored(:local, "own_parts") else panic("nothing was saved")
  spoiled = each("\{", saved.replace("1000", "1001"), saved.replace("Hikari", "SUCTION"))
  tab.store(:local, "own_parts", spoiled)
  tab.reload()
  finish_search()
  expect tab.texts(css(".toast")).map(text => text.cut('.').0) == ["The own parts couldn't be read"]
  expect headline(tab) == "Ø 1.80 mm" and unlisted(tab) == ["L1 Hikari Ø 1.00"]
  expect not tab.is_visible("Add Hikari") and tab.stored(:local, "own_parts") == spoiled
  tab.focus("L1 Hikari")
  expect tab.texts(css(".model option")).last() == "Hikari (Own, Ø 1.00) · Not in the catalog"
  tab.click("Shortlist (1)")
  expect tab.texts(css(".card strong, .card .hint"))
    == ["Ø 1.80 mm", "Hikari (Own, Ø 1.00), 0.20 mm walls"]
}
