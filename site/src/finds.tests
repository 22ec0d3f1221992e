import ./helpers { suction_at }

fn tip_at(x: Int) -> Layout { accept(suction_at(x)) else panic("the tip was refused") }

test "a tie goes to the later tip, and to a search's answer, but a wider one never wins" {
  var finds = Finds()
  for x in [100, -100, 200] { finds.add(tip_at(x)) }

  expect finds.best_of(suction_at(200)) == suction_at(-100)
  expect finds.best_of(suction_at(100)) == suction_at(100)
  expect finds.best_of(suction_at(0)) == suction_at(0)
}
