# Why This CSV Breaks

This page tells you why a CSV file won't import. The import may have failed at row 8,012, but the mistake can be
thousands of lines earlier. The page works out the file's separator and quoting, finds the character where its rows
first go wrong, and offers a fix where it can. It runs in your browser, and sends the file nowhere.

It's written in Stet, whose pages are experimental. It has been tried only in Chromium.

## Try it

1. Run `stet run --watch` in this folder, and open http://127.0.0.1:8080. The page starts with an example.
2. Press **Paste text**, paste these four lines, and press **Examine**.

   ```
   id,name,amount
   1,Ann,9.50
   2,Lee, Bo,4.00
   3,Cy,2.00
   ```

3. Read the verdict at the top. It blames the comma after `Lee`:

   > The rows first go wrong at record 3, line 3, character 6.
   >
   > Likely cause: unquoted comma in a value.

4. Press **Quote the value**. The verdict becomes "Every record has 3 fields." **Undo** would take the fix back.
5. Press **Download**. You get pasted-fixed.csv, whose third line is now `2,"Lee, Bo",4.00`.

For a file of your own, drop it on the page or press **Open a file**. The page changes only a copy. **Examples** has six
more files to try, and the rest of the page helps with a harder one:

- **The strip** shows the field counts of the whole file, and each record has its own beside the text. Select a red or
  amber stretch in either to see its diagnosis.
- **Diagnosis** shows the character that's likely to blame, and the record's columns as they're read and as they were
  likely meant.
- **Findings** puts the damaged rows in groups, which you can step through or fix at once. It also lists every finding,
  copies a report, and offers the sound rows and the rejects as two downloads.
- **Readings** ranks the ways to read the file. Choose one to see the file as an importer with those settings does.
- **Trace a row** takes the number from an importer's error, and leads back to the damage.
- **Lines to skip** passes over a title or comments above the header.

## What you can rely on

**These things are proved,** which means that Stet has checked them for every possible file:

- A line break inside a properly quoted field never starts a new record.
- Every finding gives the right record number and the right physical line.
- Every record with the wrong number of fields is in a finding, and a short row is never padded.
- Readings tie just when they score equally.
- A fix leaves the rest of the file as it was, apart from [the rules for a lone CR](#lone-crs-and-cr-cr-lf), and Undo
  gives back the exact file.
- Every record is in just one of Sound rows and Rejects.

**These things are only tested:** that the page shows the answers which were proved, that its buttons make the right
fix, Undo or download, that a file is read and written in its own encoding, and that nothing panics. So is that the best
reading has the file's true separator, and that a fix leaves the values as they were meant.

**Which character is to blame, and why, is a guess. So is the fix,** so look before you confirm one. The all clear
doesn't prove that a file is right either, since two stray quotes can swallow a row unnoticed.

The rules follow by subject, with their limits and just what's proved of them. The proofs are about the functions in
site/src/rules, in the reading that's shown. In the examples, ⏎ is an LF. [The last section](#working-on-the-code) is
for programmers.

## Records and lines

A *reading* is a choice of separator, quote and escape. A *record* is what an importer counts, and a *line* is what a
text editor counts. A quote is *broken* if it never closes or closes too early, and *loose* if it's in an unquoted
value.

- Records, lines and characters count from 1. The header is a record, and so is a blank line, which has one empty field.
- LF, CR LF and a lone CR each end a line.
- Damaged text is read as a forgiving importer reads it, so a runaway quote swallows lines until the next quote. Damage
  in those lines shows once that's fixed, and the later record numbers then change.

**It's proved** that once a field opens with a quote, no record starts for as long as the quotes after it are escaped.
Every byte is in just one record, in order, and records end at just those line breaks that the page reads as neither
quoted nor escaped. A record has one more field than it has such separators.

The rest of how it reads quotes, escapes and line breaks is **only tested,** against a plain reader that shares no code
with it.

## Readings and their scores

There are 24 readings: comma, semicolon, tab or pipe, with double, single or no quotes, and with or without backslash
escapes. The file opens in the best.

**A reading earns** the share of its rows that are sound, times the share of their cells that fit their column's type.

- Unquoted text fits no column if it has another separator in it, unless that's a comma or a semicolon before a space.
  Unquoted text in apostrophes, such as `'001'` in a reading with double quotes, fits no column either.
- Each share is rounded down to a hundredth of a percent. Where the header has the right count, the score isn't rounded
  down to 0. A reading with one column scores 0.
- Where a row agrees with the header, the rows with the commonest count are scored in place of the sound ones if they do
  better, since they still show the separator.

**Two rules can then lower its score,** in this order.

1. A reading that convinces overrules any separator that isn't in its header, unless that one's reading convinces too.
   An overruled reading is scored below the best one that overrules it. A reading *convinces* if a row agrees with its
   header, and it leaves no other separator in most rows' text. It may leave one, as in the list `a|b|c`, if most rows
   are sound and the header has only its own separator, and not as prose has a comma.
2. If some properly double-quoted value holds the separator or a line break, and no properly single-quoted value does,
   single quotes are scored below the best double quotes for that separator, and don't convince. If that score is 0 they
   tie, with single quotes listed last. This is a guess, for columns like `'001'`.

**A tie** is judged on the score as it's shown. Of tied readings, the page begins with the one that has fewer rows
against it, and then the more usual. But one that finds a header above a single column is first. One that leaves most
rows in one piece, with another separator or a broken quote, is last, and so is one that ignores double quotes and has
no sound row.

**It's proved** that:

- All 24 readings are listed. Two share a rank just when they share a score, none is above a better one, and the file
  opens in one of the best.
- Each is scored on the rows and cells that it finds itself, unless one of the two rules lowers it.
- Where the second rule is found to apply, the best double quotes rank above both readings with single quotes for that
  separator, unless they score 0.
- The readings given as tied with the one that's shown are just those that have its score. Each is said to split the
  file differently just when it does, from the first byte where it does.

Counting the rows and cells is **only tested.** So are a value's type, whether it needs its quotes, which reading
overrules which, the order within a tie, and that the work grows no faster than the file.

**The best reading can be the wrong one.** Readings then has the right one.

- If no value needs its double quotes, a file with a column like `'001'` can still open with single ones, and a fix then
  writes those. So can one whose apostrophes pair up around a separator or a line break, as in `'t Hooft,James'`.
- A file that's really in single quotes opens with double ones if they hold nothing together, and one line is like
  `"Sales, March"`. Skipping such a title gives the single quotes back.
- A broken comma file whose lines all end in `;;` is read with semicolons, and gets the all clear.
- One backslash can be enough to choose backslash escapes, so `2,C:\a\,,2` can pass as three fields. So can an unescaped
  inch mark in a file that has no backslash, as in `2,"Monitor 24"",4.00` above a value that begins with a quoted line
  break. Its fix then writes `\"`, which an ordinary importer misreads.

## The right field count

1. The header is the first record that has more than half the commonest field count, provided that it has at least two
   fields and they're all text or empty. Otherwise there's no header.
2. If any record below the header has the header's count, that count is right, however many records differ. A
   [repeated header](#repeated-headers) doesn't count for this. Nor does a record with broken quotes, or a line that it
   swallows.
3. Otherwise the right count is the commonest, but the first row's counts three times over unless it's 1. If that goes
   against the header, then the verdict, the header's diagnosis and the report give both counts, and say that either the
   header or the rows could be at fault.

Blank lines have no say. Nor has a record with broken quotes a vote on the commonest count, unless every record that
isn't blank has them. The lines that it swallows vote as rows of their own. But if the first record has two or more
fields and is the only one without broken quotes, its count is right, whatever those lines have.

Of two counts that are equally common, the first row's is taken unless it's 1, and otherwise the larger. A header whose
own quote runs away past its line has no count to go by. Nor has a swallowed line whose own quote is broken, if its
record goes on past the line where that quote closes.

**It's proved** that a header is found where rule 1 says so, unless it or a title above it has a broken quote. When a
row agrees with the header that's found, their count is taken as right, and neither is called short or long. Nor is a
sound header of two or more fields on the first line, in any reading where every row below has broken quotes.

Finding the commonest count, telling text from other values, and rule 3 are **only tested.** So are that a file with no
header isn't given one, and that a file whose every row has broken quotes opens in the reading that finds them broken.
It may not, if the values have line breaks or another separator.

**The file can't always settle the count,** so the rules can mislead.

- If the header really lacks a name, or has one too many, one bad row that matches it puts the blame on all the good
  ones.
- A title with enough separators, such as `Report for Acme, Inc., March` above four columns, is taken for the header. So
  is a first row of plain text in a file that has none. One row of the same length then does the same harm.
- A header isn't found if a name looks like a value, as `2026` does, if the commonest rows are at least twice its
  length, or if it's below a title and the commonest rows have one field. The broken rows can then outvote the good
  ones.
- If every row has broken quotes, a title can settle the count. That happens if it has a separator, or there's no sound
  header below it.
- If most rows have lost every separator but hold another, as `Lee, Ann` does below `name;city`, the header can pass for
  a title. The right separator then has to be chosen in Readings.
- If no other header is found, a title such as `Acme,March` can pass for one where most rows have as many commas, as
  `1;Ann;4,50` does. The file may then get the all clear, with the wrong separator.

## Findings and the verdict

A *finding* is a stretch of damaged records, which are *marked* with it. It's *minor* if it leaves every value in its
own column, and otherwise it's *severe*. Its *suspects* are the characters that may be to blame.

- On a phone, opening a damaged file scrolls the verdict and "Lines to skip" out of view.
- The report has all the groups and the first 200 findings. Where more than five suspects tie, it gives the first five
  and how many more there are. Diagnosis steps through them all.
- Trace counts "records after the header" from the header that's found, or else from the first record. It names a
  finding's first suspect, which in a run of damaged rows may be another row's mistake.

**It's proved** that:

- The record and line numbers are right for the character that's blamed, with any lines skipped, and that character is
  in the finding's own records.
- Every record with the wrong count is in a finding, which is minor only if the line is blank. The table of columns
  shows no value as read where the record has no field.
- The verdict names the first severe finding, and gives the place of its first suspect. No record above that finding has
  broken quotes or the wrong count, apart from blank lines.
- The verdict says "Every record has N fields" just when there are columns and no findings. Every record then has N
  fields, and no quote that the page reads as broken or loose.
- A record that's marked as short, long or blank, or for a broken or a loose quote, is so in this reading. A broken
  quote's finding takes in later records only if they have the wrong count.
- A record with the right count and sound quotes is marked only as a repeated header, as the start of a split row if the
  next record is short, as swallowing rows if it has a quoted line break, or as shifted if two of its values are judged
  not to fit their columns.
- A record's mark leads to its own finding, and a band of the strip shows a severe finding if its records are in one.
- Trace finds any row that isn't skipped, gives its numbers rightly, and leads to its finding or else the nearest severe
  one above.

**It's only tested** that a split, swallowing or shifted row is noticed. So are the rest of the verdict's words, the
report, other line numbers, a character's position in its line, which records a band has, and the number of the file's
last line.

## The guesses

The page proposes causes, reads the record again as each would have it, and keeps those whose values best fit their
columns. If several fit equally, it shows a tie. Unless this section says otherwise, all of it is only tested.

**A number is kept whole** before anything else. If keeping one like `1,200.00` or `1,200` whole gives a long row the
right count, with every value of its column's type and nothing empty that the sound rows always fill, its comma wins or
ties. It wins if it has decimals, and so do most of its column's sound numbers. Two numbers that could each be kept
whole tie. So no group's fix splits a number that fits its row whole, within these limits:

- A debit of 2 and a credit of 150.00, with an extra comma after them, are fixed to a debit of `2,150.00`.
- It knows only commas between threes, with no 0 in front, and perhaps a sign or `$`. So it doesn't cover `1.200,00`,
  `1,20,000`, `£1,200` or `(1,200)`.
- It doesn't cover a row that has two split numbers, or another extra field, or an empty value where the sound rows have
  none. A group's fix can still split a number there.

**A phrase is kept whole** next. If a row's extra separator is followed by a space, as in `Portland, OR`, keeping the
pieces as one value beats dropping one, so long as every value then fits its column's type. That doesn't apply if a
space follows most separators in the sound rows. The piece may still really be a stray.

**Two short rows whose fields add up** may be taken for one row that a line break split, and get a fix that joins them.
Where most rows are short, that's only so if the second doesn't fit the columns as it stands. It can be wrong with no
warning: below `id,name,city`, the rows `4,Di⏎5,Ed` become `4,"Di⏎5",Ed`. A good row can be joined to a line like
`Page 1 of 2` in the same way.

**Two stray quotes can pair up** into one well-formed field. It's marked if its first line has enough separators for a
row, and the next line looks like one, or most of the next 30 do. Blank lines aren't counted. In two text columns, a
line looks like a row only if it has two values, neither empty, and no space after its separator, and the field is
marked only if most of those lines do, and at least two. One column of text isn't checked.

- In two text columns it misses a single swallowed row, or rows like `Cy, Hull` and `Cy,`. It marks prose like
  `red,green` on line after line.
- Ditto marks on neighboring lines, as in `2,",4.00⏎3,",2.00`, swallow a row and get the all clear, unless they're in
  the last column.

**A file "ends in mid-row"** if it ends inside a quote that opened on its last line, with no line break at the end and
no broken quote earlier in that record. It's proved that once the page sees such a cut, that finding blames the end of
the file and nothing else, and that a row which is said to be cut off never gets a fix, even if its field count is
right.

- A real stray quote on an unended last line gets no fix.
- A cut in a value's later line isn't recognized, so its quote is blamed and may get a fix.

**A valid file can be told that its rows go wrong.** A total row such as `Total,30,90,60.00` below `id,item,qty,price`
can be called shifted, and a quoted value that holds a small CSV file can be said to swallow rows.

## Repeated headers

A record is a "Repeated header" if it has just the same text as the header that's found, as happens when files are
joined. It may have a byte order mark in front, in UTF-8 or UTF-16. In front of any other line, a byte order mark is
just text.

- A repeat is minor unless it's misread. A byte order mark keeps a first name's quote from opening, so a repeat of
  `"last, first",amount` is read with the wrong count. That makes it severe, as does a broken quote or being read as
  several records.
- With no byte order mark, a repeat that has a flaw of its own is reported for that flaw.
- "Remove this header" removes the repeat with its byte order mark, and the file keeps its own first one.
- That fix is offered even where every column is text or always empty. The diagnosis then warns that if the file has no
  header, this is a duplicate row, and the fix would delete it.

**It's proved** that each record of such a finding has part of one exact repeat, and that the fix removes only that
repeat, its byte order mark and line breaks. **It's only tested** that a repeat is noticed.

- A second header isn't noticed if its names are in another order, or it differs in its quotes. The file can get the all
  clear.
- In a file with no header, a copy of a first row that has only text and empty values can be removed with no warning, as
  the last row of `Ann,,Leeds⏎Bo,4,York⏎Cy,2,Hull⏎Ann,,Leeds⏎` is.

## Fixes

- A short row, or a value that has no column, gets no fix. Nor does a separator in a value, if the reading has no
  quotes.
- No fix turns `\"` into `""`. In a reading that escapes by doubling, the backslash may be the end of a path, so "Escape
  the value's quotes" keeps it.
- "Join the lines" puts a space in place of a line break, which isn't then a value's text. It's offered where the break
  is at the edge of a field, or the reading has no quotes.

**It's proved** that a fix leaves the bytes on either side as they were, that no fix adds a separator, and that rows
which are marked as short get none. What's kept for Undo gives back the whole file, byte for byte, after a fix of one
row or of many, and with any lines skipped. No fix is meant to lose any of a value's text, and it's proved that each
does just one of these, as its cause allows:

- It adds or removes one quote, or adds one backslash.
- It removes only separators, only white space, only line breaks, or one repeated header. It may leave a CR in the
  separators' place, or an LF in the line breaks'.
- It puts text in quotes, or escapes its quotes, and that text then has the value that it had outside quotes.
- It joins a value's lines with spaces. Only line breaks and spaces can change, and each line is kept whole.

**It's only tested,** on generated damage, that a fix is offered at all and that the values come out right. It isn't
proved that what's removed was no part of a value, or that the values read the same once a quote is added or removed.

**A fix, or a group's, can do harm with no warning.**

- A wrong guess can lose an inch mark or a ditto mark. `2,Monitor, 24",4.00` becomes `2,"Monitor, 24",4.00`.
- In `1, "9.50"` or `"Lee, Bo" ,4.00`, the quotes become part of the value.
- Below a stray quote, a sound value's later line can be "fixed", so mend the stray quote first. In
  `"late,2,open⏎"ring first⏎then knock",4,open`, the last line is offered an opening quote that it doesn't need.

## Groups

**A row** is one record of a run that has the same flaw, or all the pieces of a split row or of one broken quote's
damage. Each is diagnosed on its own, and grouped by its first suspect's cause and the column that the fix mends. It has
no column if its suspects tie, it has no fix, or the fix removes an empty field, a blank line or a header. "Join the
lines" mends the column where the break is. The largest group is first, and equal ones are in file order. A group's
record and line are where its first row starts, which may be above the character that's blamed.

**A row is ready** unless one of these holds it back. The group counts it under the first that applies.

1. It has a quote that swallows lines.
2. Its suspects tie. A short row is counted under the next instead, since none of its suspects has a fix.
3. It has no fix.
4. It may have a second mistake.
5. It may be a duplicate row.
6. Its fix neither removes it nor leaves one record with the right count and sound quotes.
7. Its fix would put an LF just after the lone CR that ends the record above, and so make one line break of two.

"Fix N rows" shows up to five rows before and after, and changes nothing until it's confirmed. Every row is judged on
the file as it was before that step, which counts as one fix. The groups are worked out again after each fix, Undo or
change of reading, once the verdict is shown. The report, Sound rows and Rejects wait for them.

**It's proved** that every damaged row is in the one group that has its cause and column, and that the groups are in
order. A group's fix changes each ready row just as its own fix would, and only within that row. Every other byte is
left as it was, except as the next section says. A row isn't ready if its suspects tie, if it's warned of as a second
mistake or a duplicate, or if it's found to swallow lines.

**It's only tested** that those things and the column are found, that the other rows are ready, that their fixes leave
them sound, and that the other records keep their values.

## Lone CRs and CR CR LF

A lone CR and an LF are read as one line break if a fix or a download puts them side by side. A line that ends in CR CR
LF is a record with a lone CR, and then a blank line.

**They're joined on purpose** when a blank line is removed. A record that ends in a lone CR takes the LF of a blank line
below it, after a fix and in Sound rows. So a file that has CR CR LF is left with CR LF.

**They're kept apart** in these places:

- A skipped line keeps its lone CR. If a fix leaves an LF just below it, that LF becomes a CR LF.
- If removing an empty field brings a value's escaped CR up to the row's LF, that LF becomes a CR LF.
- In a one-column file, a sound blank line's LF could land just after a lone CR in Sound rows. That then has one LF more
  than the file did, since the blank record would otherwise be lost.

**It's proved** that Sound rows follows these rules, and that a skipped line's CR is kept apart. Of a fix, the joining
is proved where the blank line that it removes is just below a byte that it keeps, and so is that it adds an LF only in
place of line breaks that had one. **It's only tested** for the later lines of a run that a group's fix removes, against
a model that removes one at a time. The escaped CR is only tested too.

## Sound rows and Rejects

**Sound rows** has every record that's in no finding, byte for byte. **Rejects** has the rest, under
`record,line,cause,text`, with commas, doubled double quotes and LF. Both are in the file's own encoding. The page says
how many records go in each, and warns if the header is a reject or if rejects swallow lines.

- A quote that's open at the end of the file takes in the last line break, so that's part of the reject's text.
- Fixes count as saved once the whole file, or both of these, have been downloaded. One of the two no longer counts
  after a change of reading or of the lines to skip.

**It's proved** that Sound rows has the bytes of just the records that are in no finding, in order, with nothing added
but the LFs of the section above. Rejects has an entry for just the others, in order, with the record's number, its
first line, and all its text but for line breaks at the end. That every reject has a cause is checked on every call.

**It's only tested** that the cause is its row's, that just the last line break is left off, that both files can be read
back, and that the counts and warnings beforehand are right.

- Sound rows doesn't warn that the right count is in doubt, and may then have just the bad rows. Below
  `name,2025,2026⏎Ann,1,2`, seven rows like `Lee, Bo,3,4` are all that it has.
- The two downloads count as saving a fix to a line that's been skipped since, though neither has it.

## Skipping lines

"Lines to skip" is 0 for each file that's opened, and the page never raises it. A number takes effect on Enter, or on
leaving the box. That many physical lines at the top are then skipped. The readings are ranked again on the rest, and
the best is shown. Setting the number that's already in force changes nothing.

- The rest gets the readings, findings and fixes that it would on its own. Records count from the first one below the
  skipped lines, and lines from the top of the file. The one exception is a byte order mark at the top of the rest,
  which is just text, since the encoding is still the whole file's.
- Skipped lines stay in the text, dimmed, with no record number or field count, and no bar in the strip. They're in no
  finding or group. The report says how many there are, and Trace says so if it's asked for one.
- No fix changes a skipped line, and the whole-file download keeps them. Sound rows and Rejects leave them out, and the
  page says so beforehand.
- Setting the number isn't a fix. The fixes stay, and Undo leaves the number alone unless it has to be lowered. Undo
  takes back the last fix even if its line has been skipped since, and the lines are then counted again from the top. If
  that fix had added the only line that's left, there are no records until a lower number is set.
- An empty box means 0. Anything but digits is refused, and so is a number that leaves no lines, or only blank ones,
  since a file of those is refused as empty. The page gives the reason, and the box goes back to the number in force.
- The click that leaves the box can land on a fix that the new number has just brought up, so press Enter first.

**The skipped lines never end inside a properly quoted value.** A number that would cut one in two is refused, and the
reason gives the value's first and last lines. If Undo or a fix leaves the number inside one, it's lowered to just above
that record, and the page says so. As with any new number, the best reading is then shown. A quote that never closes, or
closes too early, can be skipped.

That's judged in the reading that the whole file would open in, whichever is shown. So a title's stray quote can't be
skipped alone if a later one closes it properly. And a value can be cut if that reading doesn't find it, as when a stray
quote above has turned it inside out.

**It's proved** that:

- The number that's used is the one that was typed, it leaves a line when it's set, and just that many whole lines are
  skipped.
- A number is refused or lowered for cutting a value just when it does, the lines given for that value are right, and
  it's lowered to just above that record.
- No record below the skipped lines starts inside a properly quoted value of the whole file, if they end between records
  and the rest is shown in the whole file's reading. Otherwise that holds for the values that the rest has in its own
  reading.
- The readings and records are those of the rest alone, to which the other rules then apply.
- The fixed file is the skipped lines and then the fixed rest, with nothing added but the CR that keeps two line breaks
  apart. Skipping as many lines again skips the same bytes.

**It's only tested** that the rest's findings, groups and fixes are those that it would get on its own, and which other
numbers are refused.

## Files and their sizes

- A file may be UTF-8, Windows-1252, or UTF-16 with a byte order mark. One that has a NUL byte is refused.
- A file that's cut inside a character is refused if it's UTF-16. In UTF-8, the cut's character number is wrong.
- It may have up to 50 MB and 2,000,000 lines, with none over 1 MB. The text shows up to 2,000 bytes of a line.
- A record of over 1,000 fields or 32 KB is located, but no guesses are tried on it, except near the start of a runaway
  quote.
- A runaway field's end is looked for at the next 12 separators and line breaks, and then after each quote, up to 200
  places in all or the end of the line where it closes. So in unescaped JSON with over 200 keys, the opening quote is
  blamed, and there's no fix.

## Speed

These times were measured on one machine. Each fix, or new number of lines to skip, reads the file again.

| File | Time |
|-|-|
| 10 MB | Reading takes 2 to 5 seconds. |
| 25,000 damaged rows in 9 MB | The group comes 3 seconds after the verdict, and its fix takes 4. |
| 2,000,000 damaged rows in 50 MB | The group takes about 60 seconds, and its fix 15. The page pauses for 10 while it writes Rejects. |
| 10,000 values of unescaped JSON, with 100 keys each | The group takes two minutes. |
| 200 short rows of 990 columns | The report takes under a second. |
| 200 long rows of 990 three-digit numbers, which tie at every comma | The report takes 3 seconds. |
| 200 rows with a broken quote among 990 quoted values | The report takes 6 seconds. |
| 200 rows that are twice as long as their 500 columns | The report takes from 12 to 100 seconds. |

Wide rows are slower where each guess reads much of the row again, as it also does if a long row's first value has a
line break. The groups take as long as the report for every 200 wide rows.

## Working on the code

    stet prove --thorough
    stet test --thorough --scripts                        # needs Chromium and Python
    stet build && SITE=site/tmp/site slow/tall_files.py   # 2,000,000 lines
    stet build && SITE=site/tmp/site slow/wide_files.py   # 990 columns
    stet release                                          # writes the site to site/dist

| In site/src | What's there |
|-|-|
| rules/machine, scanner, lines, sheet | Bytes to fields, records and places. rules/quoted_breaks proves that a quoted line break starts no record |
| rules/preamble, cuts | The skipped lines, and keeping them from cutting a value |
| rules/values, survey, voting, header, scoring | How many fields are right, and what score a reading earns |
| rules/readings, settled_scores, ranking, rivals | How a score is lowered, its proof, the order and the ties |
| rules/effects, alike/ | The shortcut for readings that a file can't tell apart, and its proof |
| rules/columns, stretches, study, analysis | What's usual, which records aren't, and all that's known of a file |
| rules/guesses, count_guesses, quote_guesses, lineup, trials, diagnosis | Which character is to blame |
| rules/repairs, escapes, safe_fixes | What each kind of fix may change |
| rules/batches, fixing, line_breaks | Making fixes, taking them back, and a lone CR that meets an LF |
| rules/readiness, groups, previews, halves | The groups, Sound rows and Rejects |
| rules/summary, wording, tracing, displacement, overview, highlighting | What the page says and shows |
| state/ | The page's state. workspace has the file that's shown, and each other module has one job |
| app, views/ | What the page draws |
| testing/ | The samples, generators and steps that the tests share |

A module's tests are beside it. Thousands commas, phrases and repeated headers span several modules, so each has a test
file of its own in rules/. Tests plant six kinds of mistake in generated files, and expect each to be found in its own
record. For a short or a long row the page reads again only what a guess changes, which is tested against a slow model
that reads it all. Keep such a model, or a spec function, apart from the code that it checks.

The scripts in test/ and slow/ give the built page large files. One compares the record and line numbers of 50 MB with
Python's, before and after skipping lines. Others allow ten seconds each for a group of 25,000 rows and its fix, and
five each for Findings and the report on 990 columns.

The page uses Stet's look, data_table, panes, uploads, icons, dialog, toasts, tabs, menus, tooltips and shortcuts. It
leaves out three parts that might seem to fit:

- code_view colors by language and marks whole lines. This text is colored by column, marks one character, and has
  record numbers and field counts in its margin.
- diff_view compares lines, and what matters here is which column a value lands in. A group's preview has rows from all
  over the file, each with its record and line, so it's a data_table.
- undo keeps a whole copy for each step, which could be 50 MB. The page keeps each fix's inverse.
