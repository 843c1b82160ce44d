// Small files that the tests of several modules share.

// A sound file of four columns, with `rows` put in after its fourth record.
pub fn orders_with(rows: Str) -> Text {
  "id,name,paid,note\n1,Ann Lee,12.50,\n2,Bo Chen,8.00,fragile\n3,Cy Diaz,140.25,by noon\n{rows}\n"
    + "7,Di Frey,3.75,\n8,Ed Gray,61.00,\"ring, then wait\"\n9,Flo Hu,9.10,gift\n10,Gus Ito,5.00,\n11,Hal Jay,7.20,\n"
}

// Three names and one amount have an unquoted comma.
pub const commas = "id,name,amount\n1,Ann,9.50\n2,Lee, Bo,4.00\n3,Cy,1,200.00\n4,Roy, Di,7.25\n5,Ed,3.10\n6,Fox, Flo,8.00\n"

// Three names have unescaped quotes, and one of those rows has a word for its amount.
pub const nicknames = "id,name,amount\n1,Ann,9.50\n2,\"Bo \"B\" Lee\",4.00\n3,Cy,2.00\n4,\"Di \"D\" Roy\",soon\n5,Ed,3.10\n6,\"Flo \"F\" Fox\",8.00\n7,Gus,1.00\n"

// It has a long row with one suspect, a long row whose suspects tie, and a short row.
pub const juniors = "id,first,last,amount\n1,Ann,Lee,9.50\n3,Cy,Roy,2.00\n4,Di,Fox, Jr,7.25\n5,Ed,Day,3.10\n6,Flo,Ray, Jr,soon\n7,Gus,Orr,1.00\n8,Hal,Key\n"

// A stray quote swallows one of the two names that have an unquoted comma.
pub const runaway = "id,name,amount\n1,Ann,9.50\n2,\"Bo,4.00\n3,Cy,2.00\n4,Roy, Di,7.25\n5,\"Ed\",3.10\n6,Fox, Flo,8.00\n7,Gus,1.00\n"

// Two notes have an unquoted line break, and one has a quoted one.
pub const split_notes = "id,note,amount\n1,\"call,\nthen ring\",9.50\n2,ring\ntwice,4.00\n3,gift,2.00\n4,leave at\nthe door,7.25\n5,none,3.10\n"

// It has two repeated headers, each below blank lines.
pub const joined_files = "name,qty\nBo,1\n\nname,qty\nCy,2\n\n\nname,qty\nDi,3\n"

// It has a short row and a loose quote, and is cut off in a quoted value.
pub const cut_short = "id;note;amount\n1;\"call\nfirst\";9.50\n2;gift\n3;none;2.00\n4;a 24\" screen;7.25\n5;none;3.10\n6;\"Lee, D"

// It's sound, with one column in apostrophes and one name that needs its double quotes.
pub const accounts = "account,name\n'001',Ann\n'002',\"Lee, Bo\"\n'003',Cy\n'004',Di\n"

// All its rows but one have an unquoted comma in the amount.
pub const ledger = """
  id,name,amount,status
  1,Ann,950.00,paid
  2,Bo,1,200.00,open
  3,Cy,2,310.50,paid
  4,Di,4,075.25,open
  5,Ed,1,999.99,paid
  6,Flo,3,400.00,open
  7,Gus,7,120.75,paid
  8,Hal,2,005.10,open

  """

// It has four lines above its header, and one name with an unquoted comma.
pub const statement = """
  Account statement
  Account,12345678
  Period,2026-03-01,2026-03-31

  id,name,amount,status
  1,Ann,9.50,paid
  2,Lee, Bo,4.00,open
  3,Cy,2.00,paid
  4,Di,7.25,paid
  5,Ed,3.10,open

  """

// It has a comment above its header, and blank lines.
pub const commented = "# from the ledger\n\nname,qty\nBo,1\n\nCy,2\n\nDi,3\n"
