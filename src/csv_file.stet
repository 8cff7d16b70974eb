// The text of a CSV file that's being written.
import csv

// `rows` lets a claim say what's in the file. The proofs stop here: that the csv library turns
// those rows into the right text is only tested.
pub type CsvFile {
  pub readonly text: Text = "",
  pub readonly rows: ProofOnly<List<List<Text>>> = proof_only([]),
}

pub fn CsvFile.new(header: [Text]) -> CsvFile {
  claim result.rows == [header]

  var file = CsvFile {}
  file.add(header)
  file
}

pub fn CsvFile.add(edit self, values: [Text]) {
  claim @rows == old @rows + [values]

  csv.add_exact_row(edit @text, values, ',', :lf)
  @rows = proof_only(@rows + [values])
}

// A null is written as nothing, and any other empty value as "".
pub fn CsvFile.add_with_nulls(edit self, values: [Text], nulls: [Bool]) {
  proved require nulls.size == values.size and every at, is_null in nulls {
    if is_null { values[at] == "" }
  }

  claim @rows == old @rows + [values]

  csv.add_row_with_nulls(edit @text, values, nulls, ',')
  @rows = proof_only(@rows + [values])
}
