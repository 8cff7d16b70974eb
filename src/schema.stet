// The user's description of the tables: their ids, references and unique keys.
import json { Json, quote }
import ./invalid

pub data Declaration {
  id: Text?,
  references: Map<Text, Text>,  // from a column to the table that it refers to
  unique: List<KeyDeclaration>,
  keep_blank: List<Text>,  // the columns that are never filled
  newest: NewestDeclaration?,
}

// The columns to take from the newest record, which is the one whose `by` is greatest.
pub data NewestDeclaration { by: Text, columns: List<Text> }

// A blank that a key gives a meaning to is never filled either.
pub fn Declaration.keeps_blank(self, column: Str) -> Bool {
  @keep_blank.has(column)
    or @unique.any(key => key.blanks_match.has(column) or key.conditions.has(column))
}

// The columns that it names, other than the id. Some may come more than once.
pub fn Declaration.named_columns(self) -> List<Text> {
  var names = @references.keys() + @keep_blank
  for key in @unique { names += key.columns + key.conditions.keys() }
  if @newest is some(newest) { names += [newest.by] + newest.columns }
  names
}

// What a message calls a column.
pub fn Declaration.role_of(self, column: Str) -> Str {
  if @unique.any(key => key.columns.has(column)) { return "key column" }
  if @unique.any(key => key.conditions.has(column)) { return `"where" column` }
  if @newest is some(newest) and newest.by == column { return `"by" column` }
  "column"
}

pub data KeyDeclaration {
  columns: List<Text>,
  blanks_match: List<Text> = [],
  ignore_case: List<Text> = [],
  conditions: Map<Text, Allowed?> = Map(),  // the key's "where"
}

// What a column may have in a record that the key covers. None stands for any blank.
pub type Allowed = one(Text) | several(List<Text?>)

pub fn choices_of(allowed: Allowed?) -> List<Text?> {
  match allowed {
    none => [none]
    some(:one(text)) => [text]
    some(:several(choices)) => choices
  }
}

// Unknown names are refused, since a misspelled "unique" would otherwise merge nothing.
data Document { null: Text? = none, tables: Map<Text, WrittenTable> }

data WrittenTable {
  id: Text? = "id",
  references: Map<Text, Text> = Map(),
  unique: List<WrittenKey> = [],
  keep_blank: List<Text> = [],
  newest: NewestDeclaration? = none,
}

// A list of columns is short for an object that has no options.
type WrittenKey = list(List<Text>) | object(KeyDeclaration)

Document is Json
WrittenKey is Json { tag = :untagged }
pub KeyDeclaration is Json { conditions as "where" }
pub Allowed is Json { tag = :untagged }
pub NewestDeclaration is Json

// `null` is how the exports spell a null. It's "" if they have no spelling, and none if the user
// hasn't said.
pub type Schema { pub readonly null: Text?, pub readonly tables: Map<Text, Declaration> }

pub fn parse(file: Str, source: [u8]) -> Schema {
  document = json.decode_strict<Document>(source) catch e {
    fail invalid.in_file(file, if e.path == "" { "{e.reason}" } else { "{e.path}: {e.reason}" })
  }

  if document.tables.is_empty() { fail invalid.in_file(file, "there are no tables") }
  if document.null is some(spelling) and is_digits(spelling) {
    fail invalid.in_file(
      file,
      "null can't be spelled with digits alone, since that could be a new id",
    )
  }

  var tables = Map<Text, Declaration>()
  for name, written in document.tables { tables[name] = declaration_of(written) }
  for name, declaration in tables {
    if problem_with(name, declaration, tables, document.null) is some(problem) {
      fail invalid.in_file(file, "table {quote(name)}: {problem}")
    }
  }

  Schema { null: document.null, tables }
}

fn declaration_of(table: WrittenTable) -> Declaration {
  unique = table.unique.map(written => match written {
    :list(columns) => KeyDeclaration { columns }
    :object(key) => key
  })

  Declaration {
    id: table.id,
    references: table.references,
    unique,
    keep_blank: table.keep_blank,
    newest: table.newest,
  }
}

fn problem_with(
  name: Str,
  declaration: Declaration,
  tables: Map<Text, Declaration>,
  null: Str?,
) -> Text? {
  if not is_file_name(name) { return "that can't be the name of a file" }
  for column, target in declaration.references {
    if declaration.id == column {
      return "{quote(column)} can't be both the id and a reference"
    }

    referred = tables.get(target)
      else return "{quote(column)} refers to {quote(target)}, which isn't a table"

    if referred.id is none {
      return "{quote(column)} refers to {quote(target)}, which has no id"
    }
  }

  for key in declaration.unique {
    if problem_with_key(key, declaration, null) is some(problem) { return problem }
  }

  if declaration.id is some(id) and declaration.keep_blank.has(id) {
    return "keep_blank can't include the id, which is never blank"
  }

  if declaration.newest is some(newest) { problem_with_newest(newest, declaration) } else { none }
}

const own_ids = "since each export has its own ids"

fn problem_with_key(key: KeyDeclaration, table: Declaration, null: Str?) -> Text? {
  // Every record would share an empty key.
  if key.columns.is_empty() { return "a unique key needs at least one column" }
  if table.id is some(id) and key.columns.has(id) {
    return "a unique key can't include the id, {own_ids}"
  }

  if key.blanks_match.first_where(name => not key.columns.has(name)) is some(column) {
    return "blanks_match has {quote(column)}, which isn't among its key's columns"
  }

  if key.ignore_case.first_where(name => not key.columns.has(name)) is some(column) {
    return "ignore_case has {quote(column)}, which isn't among its key's columns"
  }

  if key.ignore_case.first_where(name => table.references.has(name)) is some(column) {
    return "ignore_case can't include the reference {quote(column)}, {own_ids}"
  }

  for column, allowed in key.conditions {
    if problem_with_condition(column, choices_of(allowed), table, null) is some(problem) {
      return problem
    }
  }

  none
}

fn problem_with_condition(column: Str, choices: [Text?], table: Declaration, null: Str?) -> Text? {
  if table.id == column { return "\"where\" can't include the id, {own_ids}" }
  if choices.is_empty() { return "\"where\" has an empty list for {quote(column)}" }
  for choice in choices {
    text = choice else continue
    if text == "" or null == text {
      return "\"where\" has {quote(text)} for {quote(column)}, which counts as blank. Write null instead"
    }

    if table.references.has(column) {
      return "\"where\" can only have null for the reference {quote(column)}, {own_ids}"
    }
  }

  none
}

fn problem_with_newest(newest: NewestDeclaration, table: Declaration) -> Text? {
  if table.id is some(id) and (newest.by == id or newest.columns.has(id)) {
    return "newest can't include the id {quote(id)}, {own_ids}"
  }

  if table.references.has(newest.by) {
    return "newest can't go by the reference {quote(newest.by)}, {own_ids}"
  }

  none
}

fn is_digits(text: Str) -> Bool {
  not text.is_empty() and text.bytes.all(byte => byte.is_digit())
}

fn is_file_name(name: Str) -> Bool {
  not name.is_empty() and not name.chars.any(c => c is '/' | '\\' or c.is_unsafe_to_print())
}
