# Why This CSV Breaks

The import failed at row 8,012, but the mistake may be thousands of lines earlier. This page works
out a delimited file's separator and quoting, and finds the character where its rows first go wrong.
It runs in the browser, and sends the file nowhere.

It's written in Stet, whose pages are experimental. It has been tried only in Chromium.

    stet run --watch                 # serves it at http://127.0.0.1:8080
    stet prove --thorough
    stet test --thorough --scripts   # needs Chromium and Python
    stet release                     # writes the site to site/dist
    stet build && SITE=site/tmp/site slow/tall_files.py   # 2,000,000 lines
    stet build && SITE=site/tmp/site slow/wide_files.py   # 990 columns

## Using it

Drop a file on the page, choose one, paste some text, or try one of the six examples.

- **The strip** has the field counts of the whole file, and each record has its own beside the text.
  Select a red or amber stretch in either.
- **Diagnosis** shows the character that's likely to blame, and the record's columns as they're read
  and as they were likely meant. Where there's a fix, you can make it, undo it and download the result.
- **Findings** begins with the damaged rows in groups, each of which can be stepped through or fixed at once.
  It offers the sound rows and the rejects as two downloads. Then it lists every stretch, and copies a report of
  all the groups and the first 200 stretches. Where more than five suspects tie, the report gives the first five
  and how many more there are. Diagnosis steps through them all.
- **Readings** ranks 24 ways to read the file: comma, semicolon, tab or pipe, with double, single or
  no quotes, and with or without backslash escapes. Choose one to see the file as it does.
- **Trace a row** takes the number from an importer's error, and leads back to the damage.
- **Lines to skip**, beside the file's reading, passes over a title or comments above the header.

## The rules that it keeps

A *reading* is a choice of separator, quote and escape. A *finding* is a stretch of damaged records, and is either
severe or minor. Its *suspects* are the characters that may be to blame. A quote is *broken* if it never closes or
closes too early, and *loose* if it's in an unquoted value.

The proofs are about the functions in site/src/rules, in the reading that's shown. For every rule below, it's only
tested that those functions don't panic, that the page shows their answers, that its buttons make the right fix, Undo
or download, and that a file is read and written in its own encoding.

**Which character is to blame, and why, is a guess. So is the fix.** The page proposes causes, reads the record again
as each would have it, and keeps those whose values best fit their columns. If several fit equally, it shows a tie.
Nothing proves that a fix puts each value in the column that was meant, so look before you confirm one. REVIEWS.md has
files where it doesn't.

**A line break inside a properly quoted field never starts a new record, whatever is skipped.** It's proved that once a
field opens with a quote, no record starts for as long as the quotes after it are escaped. It's proved that the skipped
lines never end inside a properly quoted value, as the whole file reads with none skipped. No record below them starts
inside such a value either, if they end between records and the rest is shown in that reading. Otherwise the rule is
about the values that the rest has in its own reading. It's also proved that every byte is in just one record, in order,
and that records end at just those line breaks that the page reads as neither quoted nor escaped. The rest of how it
reads quotes and escapes is only tested, against a plain reader that shares no code with it.

**Every finding gives both the record number and the physical line.** It's proved that both numbers are right for the
character that's blamed, with any lines skipped, and that this character is in the finding's own records. It's also
proved that the numbers are right in Rejects, and for the row that Trace finds. Other line numbers, a character's
position in its line, and what counts as a line break are only tested.

**The verdict names the first severe finding.** It's proved that the verdict gives the place of that finding's first
suspect, and that no record above the finding has broken quotes or the wrong count, apart from blank lines. It's
proved to say "Every record has N fields" just when there are columns and no findings. Every record then has N fields,
and no quote that the page reads as broken or loose. That doesn't prove that the file is right: two stray quotes can
swallow a row unnoticed. Noticing each broken or loose quote, the rest of the verdict's words, and the report are only
tested.

**Readings that score equally are shown as a tie.** It's proved that:

- All 24 readings are listed. Two share a rank just when they share a score, none is above a better
  one, and the file opens in one of the best.
- Each is scored on the rows and cells that it finds itself, unless it's held just below a reading that overrules it, or
  below double quotes, as "Where the brief is silent" describes.
- If a value is found that needs its double quotes, and none that needs single ones, the best reading with double
  quotes ranks above both with single quotes for that separator, unless it scores 0.
- The readings given as tied with the one that's shown are just those that have its score. Each is said
  to split the file differently just when it does, from the first byte where it does.

Counting those rows and cells is only tested. So are a value's type, finding one that needs its quotes, which reading
overrules which, the order within a tie, that the best reading has the file's true separator, and that the work grows no
faster than the file.

**Short rows are never quietly padded.** It's proved that a record has one more field than it has separators that are
neither quoted nor escaped, and that the table of columns shows no value as read where the record has no field. It's
proved that every record with the wrong count is in a finding, which is minor only if the line is blank, and that no
fix adds a separator. Rows that are marked as short are proved to get no fix. But short rows that are taken for the
pieces of one split row can get a fix, which joins them.

**When a row agrees with the header on the number of fields, neither is called short or long, and every row that
disagrees is in a finding.** This is proved for the header that's found, whose count is then taken as right. It's
proved that a header is found where rule 1 of "The right field count" says so, unless it or a title above it has a
broken quote. Finding the commonest count, and telling text from other values, are only tested. So are rule 3, and
that a file with no header isn't given one.

**A sound header on the first line is never called short or long if every row below has broken quotes.** This is
proved in every reading, for a header of two or more fields, whose count is then taken as right. That
the file opens in the reading which finds those quotes broken is only tested. It may not, if the values have line
breaks or another separator.

**A record is marked only for a flaw that it has.** It's proved that a record which is marked as short, long or blank,
or for a broken or a loose quote, is so in this reading. A broken quote's finding takes in later records only if they
have the wrong count. A record with the right count and sound quotes is proved to be marked only as:

- a repeat of the header that's found, if it has just the same text, perhaps after a byte order mark;
- the start of a split row, if the next record is short;
- swallowing rows, if it has a quoted line break;
- shifted, if two of its values are judged not to fit their columns.

The last three are guesses that need more evidence than that, so a good record can be marked. That each of these four
is noticed is only tested.

A byte order mark keeps a first name's quote from opening, so a repeat may be read as several records, or with the wrong
count. Its finding is then severe, and each of its records is proved to have part of that repeat.

**The marks, the strip and Trace lead to the right finding.** It's proved that a record's mark leads to its own
finding, and that a band of the strip shows a severe finding if its records are in one. It's proved that Trace finds
any row that isn't skipped, and leads to its finding or else the nearest severe one above. It names that finding's
first suspect, which in a run of damaged rows may be another row's mistake. Which records a band has, and the number
of the file's last line, are only tested.

**A row that's said to be cut off never gets a fix.** That's proved. It's also proved that once the page sees that the
file is cut inside a quote, that finding blames the end of the file and nothing else. Seeing the cut, and giving it a
finding of its own, are only tested.

**A fix changes only its own bytes.** It's proved that applying one leaves the bytes on either side as they were.

**Removing blank lines never turns CR CR LF into a lone CR, except at the end of a skipped line.** Where a record ends
in a lone CR and a blank line below it ends in CR LF, that record ends in CR LF once the blank line is gone. That's
proved of Sound rows. Of a fix, it's proved where the blank line that it removes is just below a byte that it keeps, and
that it adds an LF only in place of line breaks that had one. The later lines of a run that a group's fix removes are
only tested, against a model that removes one at a time.

**No fix loses any of a value's text.** Only part of this is proved: that every fix does just one of these, as its
cause allows.

- It adds or removes one quote, or adds one backslash.
- It removes only separators, only white space, only line breaks, or one exact repeat of the header, with any
  byte order mark in front of it. It may leave a CR in the separators' place, or an LF in the line breaks'.
- It puts text in quotes, or escapes its quotes, and that text then has the value that it had outside quotes.
- It joins a value's lines with spaces. Only line breaks and spaces can change, and each line is kept whole.

It isn't proved that what's removed was no part of a value, or that the values read the same once a quote is added or
removed. A wrong guess can lose an inch mark or a ditto mark. That the values come out right, and that a fix is
offered at all, are only tested, on generated damage.

**Fixing a group changes each ready row just as its own fix would, and every other record keeps its bytes and its
values.** The one exception is the LF that a blank line leaves to a lone CR above it. It's proved that every damaged row
is in the one group that has its cause and column, and that the groups are in order. It's proved that a group's fix has
just its ready rows' own fixes, that each of those stays within its row, and that every other byte is left as it was. A
row is proved not to be ready if its suspects tie, if it's warned of as a second mistake or a duplicate, or if it's
found to swallow lines. Finding those things, and the column, is only tested. So is that the other rows are ready, that
their fixes leave them sound, and that the other records keep their values.

**No group's fix splits a number that fits its row whole.** "Where the brief is silent" has the rule and its limits.
It's only tested, on generated ledgers and against a slow model of the guesses.

**One Undo gives back the exact file from before a group's fix.** It's proved that what's kept for Undo gives back the
whole file, byte for byte, after a fix of one row or of many, and with any lines skipped.

**Every record is in just one of the two downloads, with its text unchanged.** Skipped lines aren't records, and are
in neither. It's proved that Sound rows has the bytes of just the records that are in no finding, in order, with
nothing added but the LFs that "Groups, and setting rows aside" describes. It's proved that Rejects has an entry for
just the others, in order, with the record's number, its first line, and all its text but for line breaks at the end.
That every reject has a cause is checked on every call. That the cause is its row's, that just the last line break is
left off, that both files can be read back, and the counts and warnings beforehand are only tested.

**Below any skipped lines, the rest gets the same readings, findings and fixes as it would on its own.** It's proved
that the number which is used is the one that was typed, that it leaves a line when it's set, and that just that many
whole lines are skipped. It's proved that a number is refused or lowered for cutting a quoted value just when it does,
that the lines given for that value are right, and that it's lowered to just above that record. It's proved that the
readings and records are those of the rest alone, so no finding or group has a skipped line. The other rules here then
apply to the rest. That its findings, groups and fixes are those it would get on its own is only tested, and so is which
other numbers are refused. The rule doesn't hold if the rest begins with a byte order mark, which is then read as text.

**No fix changes a skipped line.** It's proved that the fixed file is the skipped lines and then the fixed rest, with
nothing added but the CR that "Skipping lines" describes, and that skipping as many lines again skips the same bytes.
Undo can change one, if it takes back a fix from before the line was skipped.

**How the guesses are tested.** Tests plant six kinds of mistake in generated files, and expect each to be found in its
own record. For a short or a long row the page reads again only what a guess changes, which is tested against reading it
all. One script gives the built page a 50 MB file, and compares its record and line numbers with those of Python's csv
module, before and after skipping 8,001 lines. Another, in slow/, gives it 200 short or long rows of 990 columns, and
allows Findings and the report five seconds each. A third gives it one mistake in 25,000 of 250,000 rows, and allows the
group and its fix ten seconds each.

## Groups, and setting rows aside

**A row** is one record of a run that has the same flaw, or all the pieces of a split row or of one broken quote's
damage. Each is diagnosed on its own, and grouped by its first suspect's cause and the column that the fix mends.
It has no column if its suspects tie, it has no fix, or the fix removes an empty field, a blank line or a header.
"Join the lines" mends the column where the break is. The largest group is first, and equal ones are in file
order. A group's record and line are where its first row starts, which may be above the character that's blamed.

**A row is ready** unless one of these holds it back. The group counts it under the first that applies.

1. It has a quote that swallows lines.
2. Its suspects tie. A short row is counted under the next instead, since none of its suspects has a fix.
3. It has no fix.
4. It may have a second mistake.
5. It may be a duplicate row.
6. Its fix neither removes it nor leaves one record with the right count and sound quotes.
7. Its fix would put an LF just after the lone CR that ends the record above, and so make one line break of two.
   The ticket doesn't list this, but the first rule needs it. It takes a file with mixed line breaks.

"Fix N rows" shows up to five rows before and after, and changes nothing until it's confirmed. Every row is judged
on the file as it was before that step, which counts as one fix. The groups are worked out again after each fix,
Undo or change of reading, once the verdict is shown. The report and the two downloads wait for them.

**Sound rows** has every record that's in no finding, byte for byte. **Rejects** has the rest, under
`record,line,cause,text`, with commas, doubled double quotes and LF. Both are in the file's own encoding. The page
says how many records go in each, and warns if the header is a reject or if rejects swallow lines.

- A quote that's open at the end of the file takes in the last line break, so that's part of the reject's text.
- A record that ends in a lone CR takes the LF of a blank line below it, in Sound rows as after a fix. So a file that
  has CR CR LF is left with CR LF.
- In a one-column file with mixed line breaks, a sound blank line's LF could land just after a lone CR. Sound rows
  then has one LF more than the file did, since the blank record would otherwise be lost.
- Fixes count as saved once the whole file, or both of these, have been downloaded.

With 25,000 damaged rows in 9 MB, the group came 3 seconds after the verdict here, and its fix took 4. With 2,000,000
in 50 MB, they took about 60 and 15 seconds, and the page paused for 10 while it wrote Rejects.

## Skipping lines

"Lines to skip" is 0 for each file that's opened, and the page never raises it. A number takes effect on Enter, or on
leaving the box. That many physical lines at the top are then skipped. The readings are ranked again on the rest, and
the best is shown. Setting the number that's already in force changes nothing.

- The rest gets the readings, findings and fixes that it would on its own. Records count from the first one below the
  skipped lines, and lines from the top of the file. The encoding is still the whole file's, so a byte order mark
  at the top of the rest is just text.
- Skipped lines stay in the text, dimmed, with no record number or field count, and no bar in the strip. They're in no
  finding or group. The report says how many there are, and Trace says so if it's asked for one.
- No fix changes a skipped line, and the whole-file download keeps them. Sound rows and Rejects leave them out, and
  the page says so beforehand. As after a change of reading, one of those two no longer counts toward saving the fixes.
- If the last skipped line ends in a lone CR, and a fix leaves an LF just below it, that LF becomes a CR LF. The two
  would otherwise make one line break, which would change the skipped line and lose the next. It takes mixed line breaks.
- A number that would cut a properly quoted value in two is refused, and the reason gives the value's first and last
  lines. If Undo or a fix leaves the number inside one, it's lowered to just above that record, and the page says so.
  As with any new number, the best reading is then shown. A quote that never closes, or closes too early, can be skipped.
- That's judged in the reading that the whole file would open in, whichever is shown. So a title's stray quote can't be
  skipped alone if a later one closes it properly. And a value can be cut if that reading doesn't find it, as when a
  stray quote above has turned it inside out.
- Setting the number isn't a fix. The fixes stay, and Undo otherwise leaves the number alone. Undo takes back the last
  fix even if its line has been skipped since, and the lines are then counted again from the top. If that fix had added
  the only line that's left, there are no records until a lower number is set.
- An empty box means 0. Anything but digits is refused, and so is a number that leaves no lines, or only blank ones,
  since a file of those is refused as empty. The page gives the reason, and the box goes back to the number in force.

## The right field count

1. The header is the first record that has more than half the commonest field count, provided that it
   has at least two fields and they're all text or empty. Otherwise there's no header.
2. If any record below the header has the header's count, that count is right, however many records
   differ. A repeat of the header doesn't count for this, with or without a byte order mark. Nor does a
   record with broken quotes, or a line that it swallows.
3. Otherwise the right count is the commonest, but the first row's counts three times over unless it's 1.
   If that goes against the header, then the verdict, the header's diagnosis and the report give both
   counts, and say that either the header or the rows could be at fault.

Blank lines have no say. Nor has a record with broken quotes a vote on the commonest count, unless every record
that isn't blank has them. The lines that it swallows vote as rows of their own. But if the first record has two or
more fields and is the only one without broken quotes, its count is right, whatever those lines have.

Of two counts that are equally common, the first row's is taken unless it's 1, and otherwise the larger. A header
whose own quote runs away past its line has no count to go by. Nor has a swallowed line whose own quote is broken,
if its record goes on past the line where that quote closes.

The file can't always settle this, so the rule can mislead:

- If the header really lacks a name, or has one too many, one bad row that matches it puts the blame
  on all the good ones.
- A title with enough separators, such as `Report for Acme, Inc., March` above four columns, is taken
  for the header. So is a first row of plain text in a file that has none. One row of the same length
  then does the same harm.
- A header isn't found if a name looks like a value, as `2026` does, if the commonest rows are at least
  twice its length, or if it's below a title and the commonest rows have one field. The broken rows can
  then outvote the good ones.
- If every row has broken quotes, a title can settle the count. That happens if it has a separator, or there's no
  sound header below it.
- If most rows have lost every separator but hold another, as `Lee, Ann` does below `name;city`, the
  header can pass for a title. The right separator then has to be chosen in Readings.
- If no other header is found, a title such as `Acme,March` can pass for one where most rows have as many
  commas, as `1;Ann;4,50` does. The file may then get the all clear, with the wrong separator.

## Where the brief is silent

- Records, lines and characters count from 1. The header is a record, and so is a blank line, which
  has one empty field. LF, CR LF and a lone CR each end a line. Trace counts "records after the header" from
  the header that's found, or else from the first record.
- Damaged text is read as a forgiving importer reads it, so a runaway quote swallows lines until the
  next quote. Damage in those lines shows once that's fixed, and the later record numbers then change.
- A score is the share of sound rows times the share of their cells that fit their column's type. Unquoted
  text that has another separator in it fits no column, unless that's a comma or semicolon before a space.
  Each share is rounded down to a hundredth of a percent, and a tie is judged on the score as it's shown. A
  reading with one column scores 0. Of tied readings, the page begins with the one that has fewer rows
  against it, and then the more usual. But one that finds a header above a single column is first, and one
  that leaves most rows in one piece, with another separator or a broken quote, is last. So is one that ignores
  double quotes and has no sound row.
- Where a row agrees with the header, the rows with the commonest count are scored in place of the sound
  ones if they do better, since they still show the separator. Where the header has the right count,
  the score isn't rounded down to 0.
- A reading convinces if a row agrees with its header, and it leaves no other separator in most rows' text.
  It may leave one, as in the list `a|b|c`, if most rows are sound and the header has only its own separator,
  and not as prose has a comma. A separator that isn't in its header is then scored below it, unless that
  one's reading convinces too. If several convince, it's only held below the best.
- If some properly double-quoted value holds the separator or a line break, and no properly single-quoted value does,
  single quotes are scored below the best double quotes for that separator, and don't convince. If that score is 0
  they tie, with single quotes listed last. It's a guess, for columns like `'001'`, and it has limits:
  - If no value needs its double quotes, such a file can still open with single ones, and a fix then writes those.
  - So can one whose apostrophes pair up around a separator or a line break, as in `'t Hooft,James'`.
  - A file that's really in single quotes opens with double ones if they hold nothing together, and one line is like
    `"Sales, March"`. Readings has the other, and skipping such a title gives it back.
- Two stray quotes can pair up into one well-formed field. It's marked if its first line has enough separators
  for a row, and the next line looks like one, or most of the next 30 do. Blank lines aren't counted. In two
  text columns, a line looks like a row only if it has two values, neither empty, and no space after its
  separator, and the field is marked only if most of those lines do, and at least two. That's a guess: it misses
  a single swallowed row, or rows like `Cy, Hull` and `Cy,`, and it marks prose like `red,green` on line after
  line. One column of text isn't checked.
- If a file ends inside a quote that opened on its last line, with no line break at the end and no broken quote
  earlier in that record, it "ends in mid-row". That's placed at the end of the file, and has no fix even if the
  field count is right. It's a guess: a real stray quote on an unended last line gets no fix, and a cut in a
  value's later line isn't recognized, so its quote is blamed and may get one.
- Two short rows whose fields add up may be taken for one row that a line break split. Where most rows
  are short, that's only so if the second doesn't fit the columns as it stands.
- If a row's extra separator is followed by a space, as in `Portland, OR`, keeping the pieces as one value
  beats dropping one, so long as every value then fits its column's type. That doesn't apply if a space
  follows most separators in the sound rows. It's still a guess, since the piece may really be a stray.
- If keeping a number like `1,200.00` or `1,200` whole gives a long row the right count, with every value of its
  column's type and nothing empty that the sound rows always fill, its comma wins or ties. It wins if it has decimals,
  and so do most of its column's sound numbers. But two numbers that could each be kept whole tie. It's a guess, with
  limits:
  - A debit of 2 and a credit of 150.00, with an extra comma after them, are fixed to a debit of `2,150.00`.
  - It knows only commas between threes, with no 0 in front, and perhaps a sign or `$`. So it doesn't cover `1.200,00`,
    `1,20,000`, `£1,200` or `(1,200)`.
  - It doesn't cover a row that has two split numbers, or another extra field, or an empty value where the sound rows
    have none. A group's fix can still split a number there.
- A repeat of the header with a byte order mark in front is a "Repeated header", in UTF-8 and UTF-16. Its fix removes
  that mark too, and the file keeps its own first one. A mark in front of any other line is just text.
- "Remove this header" is offered even where every column is text or always empty. The diagnosis then warns that
  if the file has no header, this is a duplicate row, and the fix would delete it.
- No fix turns `\"` into `""`. In a reading that escapes by doubling, the backslash may be the end of a path, so
  "Escape the value's quotes" keeps it.
- "Join the lines" puts a space in place of a line break, which isn't then a value's text. It's offered where the
  break is at the edge of a field, or the reading has no quotes.
- A short row, or a value that has no column, gets no fix. Nor does a separator in a value, if the reading
  has no quotes.
- A file may be UTF-8, Windows-1252, or UTF-16 with a byte order mark. It may have up to 50 MB and 2,000,000
  lines, with none over 1 MB. One that has a NUL byte is refused. Reading took 2 to 5 seconds for 10 MB
  here, and each fix or new number of lines to skip reads it again.
- The text shows up to 2,000 bytes of a line. A record of over 1,000 fields or 32 KB is located, but no
  guesses are tried on it, except near the start of a runaway quote. Such a field's end is looked for at the
  next 12 separators and line breaks, and then after each quote, up to 200 places in all or the end of the line where
  it closes.
- The report on 200 short rows of 990 columns took under a second here, after about a second for the groups. Wide rows
  are slower where each guess reads much of the row again: 6 seconds for 200 that have a broken quote among 990 quoted
  values, and from 12 to 100 for 200 that are twice as long as their 500 columns. So is a long row whose first value has
  a line break. A long row of 990 three-digit numbers has a tie at every comma, and 200 took 3 seconds. The groups take
  as long again for every 200 such rows, and the report waits for them.

## Other known limits

REVIEWS.md has a file for each of these.

It can give the all clear when it shouldn't:

- Ditto marks on neighboring lines can pair up and swallow a row, unless they're in the last column.
- A broken comma file whose lines all end in `;;` is read with semicolons.
- A second header isn't noticed if its names are in another order, or it differs in its quotes.
- One backslash can be enough to choose backslash escapes. So can an unescaped inch mark in a file that has none, and its
  fix then writes `\"`, which an ordinary importer misreads.

A fix, or a group's, can do harm with no warning:

- Below a stray quote, a sound value's later line can be "fixed". Mend the stray quote first.
- In `1, "9.50"` or `"Lee, Bo" ,4.00`, the quotes become part of the value.
- Two short rows, or a good row and a footer such as `Page 1 of 2`, can be joined into one.
- In a file with no header, a copy of a first row that has only text and empty values can be removed as a header.
- The click that leaves "Lines to skip" can land on a fix that the new number has just brought up.

And:

- A file that's cut inside a character is refused if it's UTF-16. In UTF-8, the cut's character number is wrong.
- Unescaped JSON is slow to group: 10,000 values of 100 keys took two minutes. With over 200 keys, the opening quote is
  blamed, and there's no fix.
- Sound rows doesn't warn that the right count is in doubt, and may then have just the bad rows.
- The two downloads count as saving a fix to a line that's been skipped since, though neither has it.
- A valid file can be told that its rows go wrong, for a total row or a quoted value that holds a small CSV file.
- On a phone, opening a damaged file scrolls the verdict and "Lines to skip" out of view.

## The code

| In site/src | |
|-|-|
| rules/machine, scanner, lines, sheet | Bytes to fields, records and places. rules/quoted_breaks has the first rule's proof |
| rules/preamble, cuts | The skipped lines, making a fix below them, and keeping them from cutting a value |
| rules/values, survey, voting, header, scoring, ranking | How many fields are right, and which reading is best |
| rules/effects, alike/ | The shortcut for readings that a file can't tell apart, and its proof |
| rules/columns, stretches | What's usual, and which records aren't |
| rules/guesses, count_guesses, quote_guesses, lineup, trials, diagnosis | Which character is to blame |
| rules/repairs, escapes, safe_fixes | Making a fix, and what each kind may change |
| rules/readiness, groups, batches, previews | Grouping the damaged rows, and fixing a group |
| rules/halves | Sound rows and Rejects |
| workspace, selection, inputs | The page's state |
| views/ | What it draws |

It uses Stet's look, data_table, panes, uploads, icons, dialog, toasts, tabs, menus, tooltips and
shortcuts. It leaves out three parts that might seem to fit:

- code_view colors by language and marks whole lines. This text is colored by column, marks one
  character, and has record numbers and field counts in its margin.
- diff_view compares lines, and what matters here is which column a value lands in. A group's preview
  has rows from all over the file, each with its record and line, so it's a data_table.
- undo keeps a whole copy for each step, which could be 50 MB. The page keeps each fix's inverse.
