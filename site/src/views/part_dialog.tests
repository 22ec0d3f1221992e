import test_tabs { css, open_tab }
import ../helpers {
  choose, come_to_rest, drawn_tags, finish_search, headline, make, open_with, own, own_offers,
  refusals, saved_concept, start_from, stock,
}

with test_tabs

test "a new channel is listed in its family with a price, and joins the tip only when it's added" {
  tab = open_with([])
  make(tab, "Tool channels", "Thin 3.0", ["3.00", "0.05"])
  come_to_rest(tab)
  listed = tab.texts(css(".choices h2, .offer .words, [id^=price-own]"))
  at = listed.find("Lights") else panic("there are no lights")
  expect listed[at - 2..at] == ["Thin 3.0 Own Ø 3.10, bore 3.00, liner 0.05", "+3.10"]
  expect drawn_tags(tab) == [] and headline(tab) == "Ø 0.80 mm" and tab.count(css("dialog")) == 0

  choose(tab, "Add Thin 3.0")
  expect drawn_tags(tab) == ["T1"] and headline(tab) == "Ø 3.90 mm"
  choose(tab, "Add Suction")
  expect headline(tab) == "Ø 5.91 mm"
}

test "a refusal says what's allowed, keeps what was typed and changes nothing else" {
  name_length = "Enter a name of 1 to 24 characters."
  name_taken = "Enter a name that no other part in the catalog has, ignoring case."
  no_number = "Enter 0.30 to 8.00 mm, with a point and at most two decimals."
  (name, sizes, said): (Text, List<Text>, List<Text>) = each(
    ("   ", ["1"], [name_length]),
    ("a".repeat(25), ["1"], [name_length]),
    (" hitomi hd ", ["1"], [name_taken]),
    ("ÉCLAIR", ["1"], [name_taken]),
    ("Jet", ["0.29"], ["Enter 0.30 to 8.00 mm."]),
    ("Jet", ["8.01"], ["Enter 0.30 to 8.00 mm."]),
    ("Jet", ["1.234"], [no_number]),
    ("Jet", ["0,3"], [no_number]),
    ("Tube", ["3", "0.01"], ["Enter 0.02 to 0.50 mm."]),
    ("", ["7.01", "0.51"], [name_length, "Enter 0.20 to 7.00 mm.", "Enter 0.02 to 0.50 mm."]),
  )

  tab = open_with(["Suction"])
  stock(tab, [own(:light, "éclair", :round(1000))])
  saved = (tab.stored(:local, "own_parts"), saved_concept(tab))
  make(
    tab,
    if sizes.size == 1 { "Rinsing jets" } else { "Tool channels" },
    name,
    sizes.map(it => it[..]),
  )
  expect refusals(tab) == said and tab.value("Name") == name
  expect tab.value(if sizes.size == 1 { "Diameter" } else { "Liner" }) == sizes.last()
  expect (tab.stored(:local, "own_parts"), saved_concept(tab)) == saved
}

test "the smallest and the largest jets are accepted, but no steering wires" {
  tab = open_with([])
  make(tab, "Rinsing jets", "Least", ["0.30"])
  make(tab, "Rinsing jets", "Most", ["8.00"])
  expect own_offers(tab) == ["Least Own Ø 0.30", "Most Own Ø 8.00"]
  tab.click("New part")
  expect tab.texts(css("dialog option"))
    == ["Cameras", "Tool channels", "Lights", "Rinsing jets", "Other channels"]
}

test "a thirteenth own part is refused, even if another tab made the twelfth meanwhile" {
  tab = open_with([])
  stock(tab, List.filled_by(11, number => own(:jet, "Jet {number}", :round(500))))
  tab.click("New part")
  tab.type("Name", "Thirteenth")
  tab.type("Diameter", "1")
  make(open_tab("/"), "Lights", "Twelfth", ["1"])
  expect refusals(tab) == []
  tab.click("Save part")
  full = "The catalog holds up to 12 own parts. Delete one to make another."
  expect refusals(tab) == [full] and tab.value("Name") == "Thirteenth"
  tab.click("Cancel")
  expect own_offers(tab).size == 12 and tab.is_visible("Add Twelfth")
  tab.click("New part")
  expect refusals(tab) == [full]
}

test "own parts outlast Undo, Start from, Open and a reload" {
  tab = open_with(["Suction"])
  tab.click("Keep")
  make(tab, "Lights", "Hikari", ["1"])
  choose(tab, "Undo")
  start_from(tab, "Slim bronchoscope")
  tab.click("Shortlist (1)")
  choose(tab, "Open")
  tab.reload()
  expect own_offers(tab) == ["Hikari Own Ø 1.00"] and drawn_tags(tab) == ["S1"]
}

test "own parts that the browser won't save get a notice, and are saved with the next that it will" {
  tab = open_with([])
  tab.set_storage_full(true)
  make(tab, "Lights", "First", ["1"])
  expect tab.screen().contains("couldn't be saved") and tab.is_visible("Add First")
  tab.set_storage_full(false)
  make(tab, "Lights", "Second", ["2"])
  tab.reload()
  expect own_offers(tab) == ["First Own Ø 1.00", "Second Own Ø 2.00"]
}

test "own parts that can't be read stay until one is made, and their text is then kept" {
  tab = open_with([])
  tab.store(:local, "own_parts", "spoiled")
  make(tab, "Lights", "Suction", ["1"])
  expect refusals(tab).size == 1 and tab.stored(:local, "own_parts") == "spoiled"
  tab.type("Name", "Hikari")
  tab.click("Save part")
  expect tab.stored(:local, "own_parts.unread") == "spoiled" and own_offers(tab).size == 1
}

test "no shortcut acts behind the form, and Escape only closes it" {
  tab = open_with(["Suction"])
  tab.focus("S1 Suction")
  tab.click("New part")
  tab.press("ctrl+z")
  tab.press("escape")
  finish_search()
  expect tab.count(css("dialog")) == 0 and tab.value("Model") == "suction"
}
