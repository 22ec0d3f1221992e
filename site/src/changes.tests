fn tags(design: Design) -> List<Text> { design.parts.map(part => part.tag) }

test "parts are tagged by family, and a freed tag is used again" {
  design = design_of([:led, :camera_hd, :fiber_slim, :up_down])
  expect tags(design) == ["L1", "C1", "L2", "WU", "WD"]
  expect tags(changed(changed(design, :remove("L1")), :add(:led))) == ["C1", "L2", "WU", "WD", "L1"]
}

test "a jet is put beside a lens, whichever comes first" {
  expect design_of([:camera_hd, :jet_slim]).rules == [:neighbors("J1", "C1")]
  expect design_of([:jet_slim, :camera_hd]).rules == [:neighbors("J1", "C1")]
  expect design_of([:camera_hd, :jet_slim, :camera_hd, :jet_dual]).rules
    == [:neighbors("J1", "C1"), :neighbors("J2", "C2")]
}

test "the second light is opposite the first, and a third is free" {
  expect design_of([:led, :led, :led]).rules == [:opposite("L1", "L2")]
}

test "wires come and go in pairs, and each pair only once" {
  design = design_of([:left_right, :left_right, :led])
  expect design.rules == [:opposite("WL", "WR"), :at_rim("WL", :left), :at_rim("WR", :right)]
  expect design.features().map(feature => feature.tags.join("+")) == ["WL+WR", "L1"]
  expect changed(design, :remove(each("WL", "WR"))) == design_of([:led])
}

test "a swap stays within a family" {
  design = design_of([:camera_hd, :jet_slim, :up_down])
  expect changed(design, :swap("C1", :camera_4k)) == design_of([:camera_4k, :jet_slim, :up_down])
  expect changed(design, :swap("C1", :led)) == design
  expect changed(design, :swap("WU", :left_right)) == design
}

test "a full tip takes no more, and never half a pair" {
  nearly = design_of(List.filled(23, Model.led))
  expect changed(nearly, :add(:up_down)) == nearly
  expect design_of(List.filled(30, Model.led)).parts.size == 24
}

test "a rule has to be new, and about two parts that are there" {
  design = design_of([:camera_hd, :jet_slim])
  expect objection_to(design, :neighbors("C1", "J1")) == :repeated
  expect objection_to(design, :opposite("C1", "C1")) == :same_part
  expect objection_to(design, :at_rim("T1", :top)) == :missing_part
  expect objection_to(design, :opposite("C1", "J1")) is none
}

test "removing a feature takes its rules, and leaves the other parts and their pins" (
  models: List<Model>,
  pin: Point,
  choice: u8,
) {
  var design = design_of(models)
  if design.parts.is_empty() { return }
  for tag in tags(design) { design = changed(design, :pin(tag, pin)) }

  gone = design.parts[choice % design.parts.size]
  after = changed(design, :remove(gone.tag))
  is_pair = gone.model is :up_down | :left_right
  expect after.parts
    == design.parts.filter(part => if is_pair { part.model != gone.model } else { part != gone })
  expect after.rules == design.rules.filter(rule => rule.tags().all(tag => tags(after).has(tag)))
}

test "an edit changes just the parts that had exactly that entry, and keeps their tags, pins and rules" {
  before = Own { family: :light, name: "Hikari", form: :round(1000) }
  after = Own { family: :light, name: "Kirari", form: :rectangle(1000, 500, 0) }
  others = [
    Model.own(Own { ..before, form: :round(1010) }),
    :own(Own { ..before, name: "hikari" }),
    :own(Own { ..before, family: :jet }),
  ]

  pinning = Change.pin("L2", Point { x: 700, y: 0 })
  design = changed(design_of([Model.own(before), :own(before)] + others), pinning)
  expect changed(design, :revise(before, after))
    == changed(design_of([Model.own(after), :own(after)] + others), pinning)
  expect changed(design, :revise(before, Own { ..before, family: :camera })) == design
}
