import test_tabs { css }
import ../helpers { choose, finish_prices, finish_studies, headline, open_page, open_with }

with test_tabs

test "the catalog prices each part, and forgets its prices at a change" {
  tab = open_with(["2.8 mm channel"])
  finish_studies()
  expect tab.texts(css("#price-suction, #price-fiber_slim")) == ["+0.91", "+2.01"]
  tab.click("Add Suction")
  expect tab.texts(css("#price-fiber_slim")) == ["…"]
  finish_studies()
  expect tab.texts(css("#price-fiber_slim")) == ["free"]
}

test "adding a part to a full-sized tip costs exactly its price" {
  set_time_limit(120s)
  tab = open_page()
  finish_prices(tab)
  price = tab.texts(css("#price-channel_20"))[0].to_float() else panic("there's no price")
  choose(tab, "Add 2.0 mm channel")
  expect price > 0.0 and headline(tab) == "Ø {(6.65 + price).to_fixed(2)} mm"
}

test "each feature shows what leaving it out would save" {
  tab = open_with(["2.8 mm channel", "Suction", "Hotaru Slim"])
  finish_studies()
  expect tab.texts(css(".savings .price")) == ["−2.30", "−1.10", "no change"]
  choose(tab, "Remove S1 Suction")
  expect headline(tab) == "Ø 4.71 mm"
}
