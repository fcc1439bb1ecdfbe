// Delay is painted in the colors of its causes, and striped where several act at once.
import ../rules/causes { Cause }
import ../rules/episodes { Spell }
import ../rules/recording { Span }
import ../rules/tally { column_of }
import ./frame { height, width }
import ./paths { box }
import ./trace { column_count }

// Neighboring columns that have the same causes.
pub data Patch { left: F64, right: F64, causes: List<Cause> }

pub fn patches(spells: [Spell], span: Span) -> List<Patch> {
  var columns = List.filled(column_count, List<Cause>())
  for spell in spells {
    if not spell.span.overlaps(span) { continue }
    first = column_of(max(spell.span.from, span.from), span, column_count)
    last = column_of(min(spell.span.to, span.to) - 1, span, column_count)
    for i in first..=last {
      if not columns[i].has(spell.cause) { columns[i].push(spell.cause) }
    }
  }

  var found = List<Patch>(), left = 0.0
  for alike in columns.chunks_by(causes => causes.list()) {
    right = left + F64(alike.size) * width / F64(column_count)
    found.push(Patch { left, right, causes: alike[0] })
    left = right
  }

  found
}

pub fn stripes(painted: [Patch], cause: Cause, stripe_count: Int = 32) -> Text {
  var boxes = List<Text>()
  for patch in painted {
    turn = patch.causes.find(cause) else continue
    count = if patch.causes.size == 1 { 1 } else { stripe_count }
    thickness = height / F64(count)
    for i in 0..count {
      if i % patch.causes.size == turn {
        boxes.push(box(patch.left, patch.right, F64(i) * thickness, F64(i + 1) * thickness))
      }
    }
  }

  boxes.join("")
}

test "where two causes overlap, they take turns" {
  queue = Spell { cause: :upload_queue, span: Span { from: -50, to: 600 } }
  air = Spell { cause: :wireless, span: Span { from: 400, to: 600 } }
  painted = patches([queue, air], Span { from: 0, to: 1000 })
  expect stripes(painted, :upload_queue).starts_with("M0,0.0H400V100.0H0ZM400,0.0H600V3.1H400Z")
  expect stripes(painted, :wireless).starts_with("M400,3.1H600")
  expect stripes(painted, :farther_out) == ""
}
