// The ways in which a delimited file may have been written.

pub table Separator | byte: u8 | noun: Str   | glyph: Str {
  comma             | ','      | "comma"     | ","
  semicolon         | ';'      | "semicolon" | ";"
  tab               | '\t'     | "tab"       | "⇥"
  pipe              | '|'      | "pipe"      | "|"
}

// A quote mark together with a way to escape it. The more usual styles come first.
pub table Style      | quote: u8? | has_backslash: Bool | label: Str {
  double             | '"'        | false               | "double quotes, escaped by doubling"
  double_backslash   | '"'        | true                | "double quotes, escaped by backslash"
  unquoted           | none       | false               | "no quotes, no escapes"
  unquoted_backslash | none       | true                | "no quotes, backslash escapes"
  single             | '\''       | false               | "single quotes, escaped by doubling"
  single_backslash   | '\''       | true                | "single quotes, escaped by backslash"
}

pub data Dialect { separator: Separator = :comma, style: Style = :double }

pub fn all_dialects() -> List<Dialect> {
  claim result.size == 24 and every dialect: Dialect { result.has(dialect) }

  Style.all.flat_map(style => Separator.all.map(separator => Dialect { separator, style }))
}

pub fn Dialect.label(self) -> Text { "{@separator.noun}, {@style.label}" }
