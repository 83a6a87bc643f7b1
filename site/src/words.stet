// Everything that the page says.
import messages

pub table Say                     | text: Literal? {
  title                           | `Crystal Plane Indices`

  // The picture
  cell(a: Text, b: Text, c: Text) | `A cell, with crossings at a = {a}, b = {b} and c = {c}. The arrow keys turn it.`
  turn_hint                       | `Drag to turn the cell`
  edge_on                         | `Edge on`
  reset_view                      | `Reset view`
}

pub Say is translated
