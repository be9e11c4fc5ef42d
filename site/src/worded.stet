// A table searches its rows' fields, and not what its cells draw. So where a cell puts a value in
// words, the row has both: the server's record as `values`, and a text field for each such cell.
import extra/data_table { Column, column }

// Sorts by the value, and is found by that or by the words in the field of the same name.
pub fn worded_column(field: Str, label: Str) -> Column {
  column("values.{field}", label, also_shows: [field])
}
