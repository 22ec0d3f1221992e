// The proofs stop at one change and one layout. This follows a whole session through the page, and
// reads the three main rules off the sheet that comes of it.
import random
import test_tabs { BrowserTab }
import ./catalog { Model }
import ./helpers {
  diameter, enter, finish_search, make, micrometers_in, open_with, own, pin, sheet_rows, unlisted,
}
import ./units { mm }

with test_tabs

// What the planner has asked for. The pin is in whole millimeters.
data Wish { tag: Text, model: Model, pin: (Int, Int)? }

fn Wish.label(self) -> Text { "{@tag} {@model.title()}" }

// A round part, as the sheet gives it.
data Disc { x: Int, y: Int, width: Int }

fn expect_on_sheet(tab: BrowserTab, wishes: [Wish], wall: Int) {
  tab.click("Concept sheet")
  rows = sheet_rows(tab)
  expect rows.map(row => row.tag) == wishes.map(wish => wish.tag)

  var discs = List<Disc>()
  for index, wish in wishes {
    row = rows[index]
    disc = Disc {
      x: micrometers_in(row.x),
      y: micrometers_in(row.y),
      width: micrometers_in(row.size.replace("Ø ", "").cut(',').0),
    }

    expect disc.width == wish.model.width()
      and row.part == match (wish.model, wish.pin) {
        (:own(entry), none) => "{entry.name} (Own)"
        (:own(entry), some(_)) => "{entry.name} (Own, pinned)"
        (_, none) => "{wish.model.title()}"
        (_, some(_)) => "{wish.model.title()} (pinned)"
      }

    if wish.pin is some((x, y)) { expect (disc.x, disc.y) == (1000 * x, 1000 * y) }
    expect 2.0 * F64(disc.x).hypot(F64(disc.y)) <= F64(diameter(tab) - disc.width - 800)
    for other in discs {
      expect F64(disc.x - other.x).hypot(F64(disc.y - other.y))
        >= F64((disc.width + other.width) / 2 + wall)
    }

    discs.push(disc)
  }

  tab.click("Workbench")
}

test "through any session, the sheet has each part once, at its pin and a wall from the rest" {
  set_time_limit(120s)
  var rng = random.new(each(0..6))
  tab = open_with(["Suction"])
  var wishes: List<Wish> = [Wish { tag: "S1", model: :suction, pin: none }]
  var wall = 200
  for _ in 0..20 {
    before = (copy wishes, wall)
    index = rng.below(wishes.size)
    label = wishes[index].label()
    match rng.below(8) {
      0..=1 => {
        var number = 1
        while wishes.any(wish => wish.tag == "S{number}") { number += 1 }
        tab.click("Add Forward water")
        wishes.push(Wish { tag: "S{number}", model: :water, pin: none })
      }
      2..=3 => {
        // Pins that are 3 mm apart leave room for any of these parts.
        (x, y) = (3 * rng.below(3) - 3, 3 * rng.below(3) - 3)
        if wishes.any(wish => wish.pin == (x, y)) { continue }
        pin(tab, label, "{x}", "{y}")
        wishes[index].pin = (x, y)
        expect_on_sheet(tab, wishes, wall)
        continue
      }
      4 => if wishes[index].pin is not none {
        tab.press_in(label, "enter")
        wishes[index].pin = none
      }
      5 => if wishes.size > 1 {
        tab.press_in(label, "delete")
        _ = wishes.remove(index)
      }
      6 => {
        tab.focus(label)
        tab.type("Model", "Suction")
        wishes[index].model = :suction
      }
      else => {
        wall = 100 + 100 * rng.below(9)
        tab.click("Target and walls")
        enter(tab, "Minimum wall", "0.{wall / 100}")
      }
    }

    // These come before most of those searches have answered.
    match rng.below(6) {
      0 => tab.reload()
      1 if (wishes, wall) != before => {
        tab.click("Undo")
        (wishes, wall) = before
      }
      else => {}
    }

    finish_search()
    expect_on_sheet(tab, wishes, wall)
  }
}

test "as one name is edited, deleted and remade, each part keeps or changes its size as it should" {
  set_time_limit(120s)
  var rng = random.new(each(0..4))
  tab = open_with([])
  var entry: Model? = none, wishes = List<Wish>(), earlier = List<List<Wish>>()
  var kept: Text? = none
  for step in 0..24 {
    before = copy wishes

    // With so few sizes, an entry often comes to match parts that it wasn't made for.
    bore = 500 + 450 * rng.below(3)
    drawn = own(:service, "Drain", :tube(bore, 30))
    match (entry, rng.below(8)) {
      (none, _) => {
        make(tab, "Other channels", "Drain", [mm(bore), "0.03"])
        entry = drawn
      }
      (some(listed), 0..=1) => {
        tab.click("Add Drain")
        wishes.push(Wish { tag: "S{wishes.size + 1}", model: listed, pin: none })
      }
      (some(listed), 2..=3) => {
        tab.click("Edit Drain")
        tab.type("Bore", mm(bore))
        tab.click("Save part")
        for edit wish in wishes {
          if wish.model == listed { wish.model = drawn }
        }

        entry = drawn
      }
      (some(_), 4) => {
        tab.click("Delete Drain")
        tab.click("Delete")
        entry = none
      }
      (some(listed), 5) => if wishes.size > 0 {
        index = rng.below(wishes.size)
        tab.focus(wishes[index].label())
        tab.type("Model", listed.id())
        wishes[index].model = listed
      }
      (some(_), 6) => if wishes.size > 0 and wishes[0].pin is none {
        // Undo would retrace the two fields one at a time, so it goes no further back than this.
        pin(tab, wishes[0].label(), "1", "-1")
        wishes[0].pin = (1, -1)
        earlier.clear()
        continue
      }
      else => if earlier.pop() is some(undone) {
        tab.click("Undo")
        wishes = undone
        finish_search()
        expect_on_sheet(tab, wishes, 200)
        continue
      }
    }

    if wishes != before { earlier.push(before) }
    finish_search()
    expect_on_sheet(tab, wishes, 200)
    expect unlisted(tab).map(row => copy row.cut(' ').0)
      == wishes.filter(wish => wish.model != entry).map(wish => wish.tag)

    if kept is none and step >= 8 {
      tab.click("Keep")
      kept = tab.stored(:local, "shortlist")
    }

    expect tab.stored(:local, "shortlist") == kept
  }
}
