// Delay is painted in the colors of its causes, and striped where several act at once.
import ../rules/causes { Cause }
import ../rules/recording { Span }
import ../rules/spells { Spell }
import ../rules/tally { column_of }
import ./frame { height, width }
import ./paths { box }
import ./trace { column_count }

// Neighboring columns that have the same causes.
pub data Patch { left: F64, right: F64, causes: List<Cause> }

// Whether a column is one of those from a spell's first millisecond in view to its last.
spec fn reaches(spell: Spell, column: Int, span: Span) -> Bool {
  (from, to) = (max(spell.span.from, span.from), min(spell.span.to, span.to))
  from < to
    and (from - span.from) * column_count < (column + 1) * (span.to - span.from)
    and column * (span.to - span.from) <= (to - 1 - span.from) * column_count
}

spec fn is_reached(spells: [Spell], cause: Cause, column: Int, span: Span) -> Bool {
  any spell in spells { spell.cause == cause and reaches(spell, column, span) }
}

fn causes_by_column(spells: [Spell], span: Span) -> List<List<Cause>> {
  claim result.size == column_count
  claim every i, causes in result {
    every cause: Cause { causes.has(cause) == is_reached(spells, cause, i, span) }
  }

  var columns = List.filled(column_count, List<Cause>())
  for done, spell in spells {
    invariant every i, causes in columns {
      every cause: Cause {
        causes.has(cause) == is_reached(spells[..done], cause, i, span)
      }
    }

    if not spell.span.overlaps(span) { continue }
    first = column_of(max(spell.span.from, span.from), span, column_count)
    last = column_of(min(spell.span.to, span.to) - 1, span, column_count)
    prove every i in 0..column_count { reaches(spell, i, span) == (first <= i <= last) }
    for i in first..last + 1 {
      if not columns[i].has(spell.cause) { columns[i].push(spell.cause) }
    }
  }

  columns
}

pub fn patches(spells: [Spell], span: Span) -> List<Patch> {
  columns = causes_by_column(spells, span)
  var found = List<Patch>(), left = 0.0
  for alike in columns.chunks_by(causes => causes.list()) {
    right = left + F64(alike.size) * width / F64(column_count)
    found.push(Patch { left, right, causes: alike[0] })
    left = right
  }

  found
}

pub fn stripes(painted: [Patch], cause: Cause, stripe_count: Int = 32) -> Text {
  var boxes = List<Text>()
  for patch in painted {
    turn = patch.causes.find(cause) else continue
    count = if patch.causes.size == 1 { 1 } else { stripe_count }
    thickness = height / F64(count)
    for i in 0..count {
      if i % patch.causes.size == turn {
        boxes.push(box(patch.left, patch.right, F64(i) * thickness, F64(i + 1) * thickness))
      }
    }
  }

  boxes.join("")
}

test "where two causes overlap, they take turns" {
  queue = Spell { cause: :upload_queue, span: Span { from: -50, to: 600 } }
  air = Spell { cause: :wireless, span: Span { from: 400, to: 600 } }
  painted = patches([queue, air], Span { from: 0, to: 1000 })
  expect stripes(painted, :upload_queue).starts_with("M0,0.0H400V100.0H0ZM400,0.0H600V3.1H400Z")
  expect stripes(painted, :wireless).starts_with("M400,3.1H600")
  expect stripes(painted, :farther_out) == ""
}
