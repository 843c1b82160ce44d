# Why This CSV Breaks

The import failed at row 8,012, but the mistake may be thousands of lines earlier. This page works
out a delimited file's separator and quoting, and finds the character where its rows first go wrong.
It runs in the browser, and sends the file nowhere.

It's written in Stet, whose pages are experimental. It has been tried only in Chromium.

    stet run --watch                 # serves it at http://127.0.0.1:8080
    stet prove --thorough
    stet test --thorough --scripts   # needs Chromium and Python
    stet release                     # writes the site to site/dist

## An open question

Should a reading with no quotes offer a fix for an unquoted separator? It can't quote `Portland, OR`, so
its fix is "Replace it with a space", which keeps both pieces but not the comma. If that comma counts as
the value's text, the fix has to go. Every reading that has quotes keeps it.

## Using it

Drop a file on the page, choose one, paste some text, or try one of the six examples.

- **The strip** has the field counts of the whole file, and each record has its own beside the text.
  Select a red or amber stretch in either.
- **Diagnosis** shows the character that's likely to blame, and the record's columns as they're read
  and as they were likely meant. Where there's a fix, you can make it, undo it and download the result.
- **Findings** lists every stretch, and copies a report of the first 200.
- **Readings** ranks 24 ways to read the file: comma, semicolon, tab or pipe, with double, single or
  no quotes, and with or without backslash escapes. Choose one to see the file as it does.
- **Trace a row** takes the number from an importer's error, and leads back to the damage.

## The rules that it keeps

The proofs are about the functions in site/src/rules. That the page draws their answers is only tested.

**A line break inside a properly quoted field never starts a new record.** It's proved that once a
field opens with a quote, no record starts for as long as the quotes after it are escaped. It's also
proved that the records cover every byte in order, and end at just those line breaks that the
scanner's state machine finds neither quoted nor escaped. The rest of that machine is only tested.

**Every finding gives both the record number and the physical line.** It's proved that both numbers
are right for the byte that's blamed. What counts as a line break, and the character's position in
its line, are only tested.

**Readings that score equally are shown as a tie.** It's proved that two readings share a rank just
when they share a score, and that none is listed above a better one. Where the page says that two tied
readings split the file differently, the search for the first such byte is proved. The scores, that all
24 readings are listed, and a shortcut for readings that a file can't tell apart are only tested.

**Short rows are never quietly padded.** It's proved that a record has one more field than it has
separators that are neither quoted nor escaped, and that the table of columns has no value read where
the record has no field. It's proved that every record with the wrong count is in a finding, which is
marked minor only if the line is blank. That no fix adds a separator is only tested.

**When a row agrees with the header on the number of fields, neither is called short or long, and every
row that disagrees is in a finding.** It's proved that a stretch of short rows has only records with
fewer fields than the count that was chosen, and one of long rows only records with more. Finding the
header, choosing its count, and opening the file with its true separator are only tested, on generated
files with any share of short and long rows.

**A fix changes only its own bytes.** It's proved that applying one leaves the bytes on either side as
they were, and that its inverse gives back the original. Choosing the fix, and writing the download in
the file's own encoding, are only tested.

**No fix loses any of a value's text.** This is only tested, on generated damage. A fix may take out the
mark that it blames, or a repeated header.

**Which character is to blame is a guess, and isn't proved.** The page proposes causes, reads the record
again as each would have it, and keeps those whose values best fit their columns. If several fit
equally, it shows them as a tie. Tests plant six kinds of mistake in generated files, and expect each
to be found in its own record. A script gives the built page a 50 MB file, and compares its record and
line numbers with those of Python's csv module.

## The right field count

1. The header is the first record that has more than half the commonest field count, provided that it
   has at least two fields and they're all text or empty. Otherwise there's no header.
2. If any record below the header has the header's count, that count is right, however many records
   differ. An exact repeat of the header doesn't count for this, nor does a record with broken quotes,
   or a line that it swallows.
3. Otherwise the right count is the commonest, but the first row's counts three times over unless it's 1.
   If that goes against the header, then the verdict, the header's diagnosis and the report give both
   counts, and say that either the header or the rows could be at fault.

Blank lines have no say. Of two counts that are equally common, the first row's is taken unless it's 1,
and otherwise the larger. A header whose own quote runs away past its line has no count to go by.

The file can't always settle this, so the rule can mislead:

- If the header really lacks a name, or has one too many, one bad row that matches it puts the blame
  on all the good ones.
- A title with enough separators, such as `Report for Acme, Inc., March` above four columns, is taken
  for the header. So is a first row of plain text in a file that has none. One row of the same length
  then does the same harm.
- A header isn't found if a name looks like a value, as `2026` does, if the commonest rows are at least
  twice its length, or if it's below a title and the commonest rows have one field. The broken rows can
  then outvote the good ones.
- If most rows have lost every separator but hold another, as `Lee, Ann` does below `name;city`, the
  header can pass for a title. The right separator then has to be chosen in Readings.

## Where the brief is silent

- Records, lines and characters count from 1. The header is a record, and so is a blank line, which
  has one empty field. LF, CR LF and a lone CR each end a line.
- Damaged text is read as a forgiving importer reads it, so a runaway quote swallows lines until the
  next quote. Damage in those lines shows once that's fixed, and the later record numbers then change.
- A score is the share of sound rows times the share of their cells that fit their column's type.
  Each is rounded down to a hundredth of a percent, and a tie is judged on the score as it's shown.
  A reading with one column scores 0. Of tied readings, the page begins with the one that has fewer
  rows against it, and then the more usual. But one that finds a header above a single column is first.
- Where a row agrees with the header, the rows with the commonest count are scored in place of the sound
  ones if they do better, since they still show the separator. Such a score isn't rounded down to 0.
  If that reading also leaves no other separator in most rows' text, a separator that isn't in its
  header is scored below it, unless the same is true of that one's reading.
- Two short rows whose fields add up may be taken for one row that a line break split. Where most rows
  are short, that's only so if the second doesn't fit the columns as it stands.
- If a row's extra separator is followed by a space, as in `Portland, OR`, keeping the pieces as one value
  beats dropping one, so long as every value then fits its column's type. That doesn't apply if a space
  follows most separators in the sound rows. It's still a guess, since the piece may really be a stray.
- A short row, or a value that has no column, gets no fix. Fixes are made one at a time, since each is a guess.
- A file may be UTF-8, Windows-1252, or UTF-16 with a byte order mark. It may have up to 50 MB and
  2,000,000 lines, with none over 1 MB. Reading took about 2 seconds for 10 MB here, and each fix reads it again.
- The text shows up to 2,000 bytes of a line. A record of over 1,000 fields or 32 KB is located, but no
  guesses are tried on it, except near the start of a runaway quote.

## The code

| In site/src | |
|-|-|
| rules/machine, scanner, lines, sheet | Bytes to fields, records and places. rules/quoted_breaks has the first rule's proof |
| rules/values, header, scoring, ranking | How many fields are right, and which reading is best |
| rules/columns, stretches | What's usual, and which records aren't |
| rules/guesses, count_guesses, quote_guesses, trials, diagnosis | Which character is to blame |
| workspace, selection, inputs | The page's state |
| views/ | What it draws |

It uses Stet's look, data_table, panes, uploads, icons, dialog, toasts, tabs, menus, tooltips and
shortcuts. It leaves out three parts that might seem to fit:

- code_view colors by language and marks whole lines. This text is colored by column, marks one
  character, and has record numbers and field counts in its margin.
- diff_view compares lines, and what matters here is which column a value lands in.
- undo keeps a whole copy for each step, which could be 50 MB. The page keeps each fix's inverse.
