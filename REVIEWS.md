# Reviews

Since fixed: bugs 1 and 3 of each review, and the first one's question about CR CR LF. README.md has the rest as limits.

## 2027-01-08, of 47d0d31

I tried the built page in Chromium, with about 100 files: joined, cut short, nested, in each encoding, and up to 21 MB.
I also took about 3,200 random steps on 360 small damaged files, mixing skips, fixes, group fixes, Undo, readings and
downloads. In those nothing panicked, no fix changed a skipped line, Undo gave back the same bytes, and the two halves
made up the file. No proved rule failed. One UTF-16 download didn't match once, and I didn't keep it. It matched in 966
repeats, so my script may have read it too early. I didn't try a phone or another browser.

⏎ is a line break, and a file ends with one only where it's shown.

### Bugs, worst first

1. **A group's fix turns one amount into two wrong ones, and then gives the all clear.**
   - Input: `date,text,debit,credit⏎2026-03-01,Rent,900.00,⏎2026-03-02,Pay,,800.00⏎2026-03-03,Tea,2.00,⏎2026-03-04,Car,1,200.00,⏎2026-03-05,Pay,,1,800.00⏎`
   - Right: an unquoted comma in `1,200.00` and in `1,800.00`, or at least a tie that holds the rows back. No sound
     row has both a debit and a credit, and this is how a bank's export breaks at amounts of 1,000 or more.
   - Seen: "Extra comma" is the only suspect, with no warning. After "Fix 2 rows", Car has debit 1 and credit 200.00,
     Pay has debit 1 and credit 800.00, and "Every record has 4 fields." In 2,000 such rows, all 204 large amounts were
     fixed this way, and the debits came to 631,497.03 in place of 1,394,022.93.

2. **Ditto marks on neighboring lines swallow rows, and the file gets the all clear.**
   - Input: `id,name,amount⏎1,Pen,9.50⏎2,",4.00⏎3,",2.00⏎4,Desk,2.00⏎5,",1.00⏎6,",3.00⏎7,Cup,1.00⏎`
   - Right: a stray quote at record 3, line 3. README.md says that a pair of stray quotes is marked if both lines look
     like rows. The page does mark them if a row lies between, or if they're in the last column.
   - Seen: "Every record has 3 fields. No quote or separator seems out of place." It has 6 records on 8 lines, so an
     import loses rows 3 and 6, and gives their amounts to rows 2 and 5.

3. **Two joined files get the all clear if each has a byte order mark,** as Excel's "CSV UTF-8" does.
   - Input: the UTF-8 mark and then `id,name,amount⏎1,Ann,9.50⏎2,Bo,4.00⏎3,Cy,2.00⏎`, all twice over.
   - Right: "Repeated header" at record 5, as it is without the marks. That's the case which the finding is for.
   - Seen: "Every record has 3 fields", and no finding. If the names are in quotes, it's "Quote in an unquoted value",
     whose fix keeps the second header as a row and gives the all clear.

4. **Trace blames a row's damage on another row's mistake.**
   - Input: `id,name,amount⏎1,Ann,9.50⏎2,Bo,4.00,⏎3,Roy, Di,7.25⏎4,Cy,2.00⏎5,Ed,3.10⏎`, tracing row 4.
   - Right: the unquoted comma in record 4, which is what Findings' groups say of it. Record 3 does it no harm.
   - Seen: "That's record 4, line 4, which is damaged by this: Extra comma at record 3, line 3, character 10".

5. **A file that's cut inside a character is refused, or placed wrongly.**
   - Input: `id,name,amount⏎1,Ann,9.50⏎2,Bo,4.00⏎3,Cy,2.00⏎` in UTF-16 with its mark, less the last 13 bytes. And
     `id,name,amount⏎1,Ann,9.50⏎2,Bo,4.00⏎3,Иванов` in UTF-8, less the last byte.
   - Right: "File ends in mid-row" at the cut, as it is with one more byte gone. A cut can fall on any byte.
   - Seen: the first "doesn't look like text", and isn't opened. The second is placed at character 14 of a line that
     has 8, and is shown as `3,Ð˜Ð²Ð°Ð½Ð¾Ð`.

6. **Unescaped JSON in a value takes minutes to group, and a longer one gets the wrong blame.**
   - Input: `id,name,note,amount⏎` above 10,000 rows like `1,Ann,"{"key0": "value 0", "key1": "value 1", …}",9.50⏎`,
     with 100 keys each, which is 21 MB. And one such value with 205 keys, which is 4.5 KB, among sound rows.
   - Right: the group within seconds, since README.md warns only of rows with hundreds of fields. For 205 keys,
     "Unescaped quote" and its fix, as for 195. README.md says that each quote is tried up to the end of the line.
   - Seen: the verdict took 5 seconds, and the group 112 more, for which the report and both halves wait. With 205
     keys, the correct opening quote is called a "Stray quote", and there's no fix.

7. **The click that leaves "Lines to skip" can make a fix that the person hasn't seen.**
   - Input: `id,name,amount⏎1,Ann,9.50⏎2,Lee, Bo,4.00⏎3,Cy,2.00⏎4,Di,7.25,⏎5,Ed,3.10⏎6,Flo,1.00⏎`. Type 3 in the
     box without Enter, and click "Quote the value", holding the button for a tenth of a second.
   - Right: that fix to line 3, or none.
   - Seen: "1 fix", and the download has lost the last comma of line 5. Line 3 is as it was.

### For the owner to decide

I saw each of these. They may be deliberate, and README.md gives most, but they could hurt a user.

- **Should fixing CR CR LF leave CR LF?** Python's csv module often writes that on Windows. Each line is read as a row
  and a blank line, so both the group's fix and Sound rows leave only lone CRs: `id,name,amount\r1,Ann,9.50\r…`. That
  gets the all clear, but an importer that needs LF sees one line.
- **Should a group's fix join lines that may be rows of their own?** Below `id,name,city`, the short rows `4,Di⏎5,Ed`
  become `4,"Di⏎5",Ed`, with no warning, and one row is gone. Below `id,name,status`, `2,Bo,open⏎Page 1 of 2` becomes
  `2,Bo,"open⏎Page 1 of 2"`. Unfixed, Bo's good row is left out of Sound rows.
- **Should a fix take a quote out of a value?** The group's fix makes `2,Monitor, 24",4.00` into `2,"Monitor, 24",4.00`,
  which loses the inch mark. "Remove the quote" empties a value that's a ditto mark.
- **Should a file that's cut in a value's later line get a fix?** With `3,2.00,"leave at⏎the d` at the end, "Add the
  closing quote" gives the all clear, and the cut is never mentioned.
- **Should Sound rows warn that the count is in doubt?** With `name,2025,2026⏎Ann,1,2⏎` above seven rows like
  `Lee, Bo,3,4`, it has just the seven broken rows, and no warning that the header is gone. With `id,name` above rows of
  three fields and one of two, it has just the header and the bad row.
- **Are these two all clears acceptable?** `name,city⏎Ann,Leeds⏎Bo,"York⏎Cy,Hull"⏎Di,Bath⏎` swallows Cy's row.
  `Acme,March⏎1;Ann;4,50⏎2;Bo;7,25⏎3;Cy;2,00⏎` is read with commas, until a line is skipped.
- **Should a byte order mark just below the skipped lines be dropped?** The ticket has the rest read as on its own. But
  a quoted header after such a mark is called damaged, and Sound rows leaves it out.
- **Should the two halves count as saving a fix that neither has?** Fix a line, skip it, download both, and open
  another file. The fix is discarded with no question.
- **Should "Escape the value's quotes" keep the backslashes of `"say \"hi\" now"`?** In a file that doubles its quotes,
  the group's fix leaves them in the value, with no warning.

## 2027-01-08, a second look, of 8c24d5c

The code is as it was in the review above, whose bugs I don't repeat. I tried the built page in Chromium, on:

- about 80 files that look like real exports, and about 1,400 generated ones whose true values I knew. Most of those had
  one of 19 kinds of mistake, and I compared the fixed download with the truth;
- 1,500 small files with unescaped quotes, to see which reading they open in;
- 400 damaged files, each alone and below two skipped lines. Both ways gave the same verdict, groups and fixes, and the
  record and line numbers agreed with Python's csv module in the 398 that were read as it reads;
- 200,000 columns, 3,000 different field counts, 600,000 findings, and 31 fixes in a row. None took over 6 seconds;
- a phone-sized window with touch, right-to-left text, Ctrl+Z in each box, double clicks, and a drop onto a dialog.

Nothing panicked, and no proved rule failed. I didn't try a real phone, a screen reader or another browser. When a script
clicked both a fix and "Open a file", with no real input at all, "Discard your fixes?" declined itself and the file didn't
open. I couldn't get that by mouse, keyboard or touch.

### Bugs, worst first

1. **A sound file is called damaged, and its fix breaks it,** if one column has its values in apostrophes. Exports do
   that to keep an account number's leading zeros.
   - Input: `account,name⏎'001',Ann⏎'002',"Lee, Bo"⏎'003',Cy⏎'004',Di⏎`
   - Right: "Every record has 2 fields." It's valid CSV, and every record is sound with commas and double quotes.
   - Seen: it opens with single quotes, by 80% to 60%, and blames an "Unquoted comma in a value" inside `"Lee, Bo"`. The
     fix writes `'"Lee, Bo"'` and gives the all clear, but Python's csv module now finds 3 fields there. In 500 rows with
     50 such names, Sound rows left out those 50, and "Fix 50 rows" broke them all. A line break in double quotes is
     likewise said to end its record.

2. **A fix puts a backslash in a file that has none, and gives the all clear while rows are still swallowed.**
   - Input: `id,item,price⏎1,Pen,9.50⏎2,"Monitor 24"",4.00⏎3,Desk,2.00⏎4,"⏎Cup",1.00⏎5,Mug,3.00⏎`. It takes an unescaped
     inch mark, and a next quoted value that begins with a line break or a comma.
   - Right: `"Monitor 24"""`, with a warning that the quote swallows lines, as when that value is `"Cup, red"`. Nothing
     in the file suggests backslash escapes.
   - Seen: it opens as "escaped by backslash", with no tie. The row is ready, its fix writes `"Monitor 24\""`, and "Every
     record has 3 fields." With the two values in rows 5 and 900 of 1,000, Python's csv module read the fixed download as
     107 records in place of 1,001.

3. **A thousands comma is blamed on the separator before it, and the fix changes two values.** Unlike the first review's
   bug 1, this needs no empty column.
   - Input: `id,amount⏎1001,9.50⏎1002,4.00⏎1003,12,000.00⏎1004,2.00⏎`
   - Right: the comma in `12,000.00`, or at least a tie. No id has a comma, and no amount is written `000.00`.
   - Seen: the only suspect is the comma after `1003`, with no warning. The group's fix writes `"1003,12",000.00`, and
     gives the all clear. Below `item,qty,price⏎Pen,12,9.50⏎Cup,100,4.00⏎`, and above `Mug,25,2.00⏎`, the row
     `Car,1,12,500.00` likewise becomes `Car,"1,12",500.00`.

4. **A broken comma file gets the all clear if its lines end in semicolons,** as they can after a trip through a
   spreadsheet that's set to semicolons.
   - Input: `id,name,amount;;⏎1,Ann,9.50;;⏎2,Lee, Bo,4.00;;⏎3,Cy,2.00;;⏎`
   - Right: the unquoted comma at record 3, line 3, or at least some doubt. The semicolons only part empty fields.
   - Seen: it's read with semicolons, and "Every record has 3 fields. No quote or separator seems out of place." 500
     sound rows like these open with commas, and a warning of a tie. One broken row among them turns that into the
     plain all clear.

5. **A group's fix damages a sound row below a stray quote.**
   - Input: `note,qty,status⏎fine,1,paid⏎"late,2,open⏎good,3,paid⏎"ring first⏎then knock",4,open⏎ok,5,paid⏎`
   - Right: one mistake, the stray quote on line 3. Removing it gives the all clear, so lines 5 and 6 need no fix.
   - Seen: that quote is held back, but line 6 is a second group, "Quote that's never opened", and is the only one with
     "Fix 1 row". That writes `"then knock",4,open`. Once the stray quote is removed, the row that was sound is broken.

6. **After a comma and a space, the fix makes a number's or a date's quotes part of its value.**
   - Input: `id, amount⏎1, "9.50"⏎2, "4.00"⏎3, "2.00"⏎`
   - Right: "Space before a quote", and `1,"9.50"`. That's what the page does if the values are names.
   - Seen: "Quote in an unquoted value". "Fix 3 rows" writes `1," ""9.50"""` and gives the all clear, so no amount is a
     number any longer, even to an importer that trims spaces.

### For the owner to decide

I saw each of these too.

- **Should a second header be noticed if it isn't an exact repeat?** `id,name,amount⏎1,Ann,9.50⏎2,Bo,4.00⏎` joined to
  `id,amount,name⏎3,2.00,Cy⏎4,1.00,Di⏎` gets the all clear, with half its names under amount. So does a second header
  that differs only in being quoted.
- **Should a duplicate row be deleted with no warning?** `Ann,,Leeds⏎Bo,4,York⏎Cy,2,Hull⏎Ann,,Leeds⏎Di,3,Bath⏎` has no
  header, but its first row has no number. Record 4 is a "Repeated header", and the group's fix removes it.
- **Should a space after a closing quote be removed?** The group's fix makes `2,"Lee, Bo" ,4.00` into
  `2,"""Lee, Bo"" ",4.00`, so the name gains two quotes.
- **Should one backslash be enough to choose backslash escapes?** `id,path,n⏎1,C:\a\b,1⏎2,C:\a\,,2⏎3,D:\x,3⏎` gets the
  all clear that way, though an ordinary importer finds 4 fields in record 3.
- **Should a valid file's verdict say that it's valid?** A properly quoted value that holds a small CSV file can be
  called a "Quote that's never closed". `Total,30,90,60.00` below 30 rows of `id,item,qty,price` is "Values in the wrong
  columns". Both get "The rows first go wrong", as a file that can't be imported does.
- **Should the verdict stay in view on a phone?** At 375 by 667, opening a damaged file scrolls the page down to the
  text. The verdict and "Lines to skip" are then above the screen.
