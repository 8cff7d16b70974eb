import ./dataset { Record, Table }
import ./merging
import ./samples { plain_keys }

// The lines of the reasons for merging two records, whose key is one column.
fn reasons_for(one: Str, other: Str, column: Str, value: Str) -> List<Text> {
  keys = plain_keys([[0]])
  data = Dataset {
    tables: [Table { name: "t", id: none, columns: [column], keys, keeps_blank: [false] }],
    records: [
      Record { table: 0, export: :first, id: one, cells: [:text(value)] },
      Record { table: 0, export: :second, id: other, cells: [:text(value)] },
    ],
  }

  for_every_merge(data, merging.merge(data, [])).lines().map(line => copy line)
}

test "no text in an export adds a line to the reasons, or can act on a terminal" (
  before: Text,
  code: u16,
  after: Text,
) {
  text = "{before}{Char.of(u32(code)) else '\u{10fe80}'}{after}"
  lines = reasons_for(text, text, text, text)
  expect lines.size == 3
  for line in lines { expect not line.chars.any(c => c.is_unsafe_to_print()) }
}

// The reasons' own punctuation, characters that need escaping, and what they might be escaped as.
const pieces: List<Text> = [
  "1",
  ", second:",
  " and second:",
  ": ",
  "\"",
  "\n",
  "\t",
  "\\n",
  "\u{85}",
  "\\u0085",
  "\u{fffd}",
  "\"\\n\"",
]

test "no line of the reasons could be about other records, or another column or value" {
  texts = pieces + pieces.flat_map(start => pieces.map(end => start + end))
  var subjects = Map<Text, (Text, Text)>()
  for one in texts {
    for other in texts {
      for line in reasons_for(one, other, column: one, value: other) {
        expect subjects.get_or_insert(line, (one, other)) == (one, other)
      }
    }
  }
}
