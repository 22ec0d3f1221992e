// An own part as it has been typed, which may not be one that's allowed.
import unicode
import ./catalog { Dimension, Family, Form, Name, Own }
import ./units { BadLength, mm, read_mm }

// `lengths` has every dimension, so that a change of family or shape loses nothing that was typed.
pub data Draft {
  family: Family = :camera,
  is_round: Bool = true,
  name: Text = "",
  lengths: Map<Dimension, Text> = Map.of(Dimension.all, dimension => (dimension, "")),
}

pub data Mistakes { has_bad_name: Bool = false, lengths: Map<Dimension, BadLength> = Map() }

pub fn Draft.of(entry: Own) -> Draft {
  var draft = Draft {
    family: entry.family,
    is_round: entry.form is not :rectangle(_, _, _),
    name: entry.name,
  }

  sizes: List<Int> = match entry.form {
    :round(diameter) => [diameter]
    :rectangle(width, height, corner) => [width, height, corner]
    :tube(bore, liner) => [bore, liner]
  }

  for index, dimension in draft.dimensions() { draft.lengths[dimension] = mm(sizes[index]) }

  draft
}

pub fn Draft.may_be_rectangle(self) -> Bool { @family is :camera | :light }

// The dimensions that it needs.
pub fn Draft.dimensions(self) -> List<Dimension> {
  if @family is :channel | :service { return [:bore, :liner] }
  if @may_be_rectangle() and not @is_round { [:width, :height, :corner] } else { [:diameter] }
}

// Fails with every mistake at once.
pub fn Draft.entry(self, decimal_mark: Str) -> Own {
  require @family != :steering

  name = Name.of(unicode.trim(@name))
  var mistakes = Mistakes { has_bad_name: name is none }
  var sizes = List<Int>()
  for dimension in @dimensions() {
    most = if dimension == :corner and sizes.min() is some(side) {
      side / 2
    } else {
      dimension.most
    }

    size = read_mm(@lengths[dimension], decimal_mark, dimension.least, most) catch bad {
      mistakes.lengths[dimension] = bad
      continue
    }

    sizes.push(size)
  }

  if not mistakes.lengths.is_empty() { fail mistakes }
  form: Form = match sizes {
    [width, height, corner] => :rectangle(width, height, corner)
    [bore, liner] => :tube(bore, liner)
    else => :round(sizes[0])
  }

  Own { family: @family, name: name else fail mistakes, form }
}
