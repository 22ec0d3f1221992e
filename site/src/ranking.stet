// Which of two layouts of one design is better. It's the thinner, and each caller says who gets a
// tie.

pub type Tie = tie_to_held | tie_to_offered

// Whether a layout that's offered should replace an accepted one that's held, given their
// diameters. One that the judge refuses has no diameter, and never does.
pub fn should_replace(held: Int, offered: Int?, tie: Tie) -> Bool {
  diameter = offered else return false
  if diameter == held { tie == :tie_to_offered } else { diameter < held }
}

test should_replace {
  2800, 2600, :tie_to_held    => true
  2800, 2800, :tie_to_held    => false
  2800, 2800, :tie_to_offered => true
  2800, 3000, :tie_to_offered => false
  2800, none, :tie_to_offered => false
}
