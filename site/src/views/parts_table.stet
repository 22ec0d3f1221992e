// The sheet's list of parts, with the exact center of each.
import fields
import extra/data_table
import ../layout { Layout, Placed }
import ../wording { listed_size, part_text }

type Millimeters = Decimal(3)

pub data Line { tag: Text, title: Text, size: Text, x: Millimeters, y: Millimeters }
pub Line is fields.Fields

fn line_for(placed: Placed) -> Line {
  part = placed.part
  Line {
    tag: part.tag,
    title: part_text(part),
    size: listed_size(part.model),
    x: Millimeters.units(placed.center.x),
    y: Millimeters.units(placed.center.y),
  }
}

pub view PartsTable(tip: Layout) {
  live columns = [
    data_table.column("tag", "Tag"),
    data_table.column("title", "Part"),
    data_table.column("size", "Size", sortable: false),
    data_table.column("x", "X"),
    data_table.column("y", "Y"),
  ]
  live lines = tip.proposal.placed().map(line_for)
  live table = data_table.table(@lines, line => line.tag, @columns)

  <data_table.Table
    table={@table}
    label="Parts"
    empty="The tube is empty."
    cards={false}
    class="parts"
  />
}
