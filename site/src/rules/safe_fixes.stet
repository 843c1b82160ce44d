// What a fix may do to a file. It's proved of every fix that a diagnosis offers.
import ./dialect { Dialect }
import ./escapes { bare_text, is_in_quotes, quoted_text }
import ./guesses { Cause }
import ./repairs { Repair }

// A fix adds no separator, so it can't pad a row, and it keeps the text of the values.
pub spec fn is_safe(repair: Repair, cause: Cause, bytes: [u8], dialect: Dialect) -> Bool {
  if repair.end > bytes.size { return false }
  (before, separator) = (bytes[repair.start..repair.end], dialect.separator.byte)
  repair.text.count_of(separator) <= before.count_of(separator)
    and keeps_text(before, repair.text, cause, dialect)
}

spec fn keeps_text(before: [u8], after: [u8], cause: Cause, dialect: Dialect) -> Bool {
  (style, separator) = (dialect.style, dialect.separator.byte)
  match cause {
    :stray_quote => after.is_empty() and before.size == 1 and style.quote == before[0]
    :unclosed_quote | :unopened_quote =>
      before.is_empty() and after.size == 1 and style.quote == after[0]
    :stray_backslash => before.is_empty() and after == `\` and style.has_backslash
    :unescaped_quote => quoted_text(after, style) == bare_text(before, style)
    :space_before_quote => after.is_empty() and every byte in before { byte.is_space() }
    :extra_separator => (after.is_empty() or after == "\r")
      and every byte in before { byte == separator }
    :blank => after.is_empty() and every byte in before { byte is '\r' | '\n' }
    :stray_break => without_gaps(after) == without_gaps(before)
    :unquoted_separator | :loose_quote | :unquoted_break => is_in_quotes(after, before, style)

    // Removing a repeated header does lose text, so diagnosis.stet has a rule of its own for that.
    :repeated_header => false
    :extra_value | :missing_value | :other_separator | :cut_off | :not_a_row | :shifted => false
  }
}

// Leaves out all that can stand between the lines of a value, before or after they're joined.
pub spec fn without_gaps(text: [u8]) -> [u8] { text.filter(byte => byte is not ' ' | '\r' | '\n') }
