// Files to try, each of which goes wrong in its own way. All the people in them are made up.
import random

pub table Example | file_name: Str | summary: Str {
  orders          | "orders.csv"   | "The import failed at row 8,012"
  payments        | "payments.csv" | "Unquoted commas, and a short row"
  weather         | "wetter.csv"   | "Semicolons, decimal commas and a split row"
  parts           | "parts.txt"    | "Pipes, backslashes and inch marks"
  tie             | "grid.csv"     | "Two separators that tie"
  poems           | "poems.tsv"    | "Quoted line breaks, and nothing wrong"
}

pub const failed_row = 8012

pub fn Example.text(self) -> Text {
  match self {
    :orders => orders()
    :payments => payments
    :weather => weather
    :parts => parts
    :tie => tie
    :poems => poems
  }
}

const first_names = [
  "Amara", "Bruno", "Chloé", "Dev", "Elif", "Farid", "Greta", "Hiro", "Ines", "Jonas",
]

const last_names = [
  "Adeyemi", "Berg", "Costa", "Dubois", "Kaya", "Müller", "Novak", "O'Neill", "Sato",
]

const cities = ["Leeds", "Porto", "Lyon", "Graz", "Malmö", "Cork", "Ghent", "Turin"]

const items = [
  ("kettle", 3450), ("desk lamp", 2799), ("stool", 4900), ("teapot", 1825), ("rug", 8950),
]

fn orders() -> Text {
  var text = "order,date,customer,city,item,qty,total,note\n"
  var chance = random.new(8012), line = 2, number = 10_001
  while line <= 9600 {
    day = number - 10_001
    date = "2026-{(day / 840 + 1).zero_pad(2)}-{(day % 840 / 30 + 1).zero_pad(2)}"
    rest: Text = notable_order(line) else usual_order(edit chance)
    text.add("{number},{date},{rest}\n")
    line += rest.count("\n") + 1
    number += 1
  }

  text
}

fn usual_order(edit chance: random.Rng) -> Text {
  name = "{first_names[chance.below(first_names.size)]} {last_names[chance.below(last_names.size)]}"
  city = cities[chance.below(cities.size)]
  (item, price) = items[chance.below(items.size)]
  quantity = chance.below(4) + 1
  cents = price * quantity
  note = ["gift", "fragile", "leave at door"].get(chance.below(9)) else ""
  "{name},{city},{item},{quantity},{cents / 100}.{(cents % 100).zero_pad(2)},{note}"
}

table notable_order(line: Int) -> Str? {
  6    => "Greta Berg,Malmö,rug,1,89.50,\"Side gate, second bell.\nMind the dog.\""
  1450 => "Dev Kaya,Leeds,stool,2,98.00,\"Flat 4\n12 Canal Wharf\nafter 6pm\""
  3398 => "Ines Costa,Porto,teapot,2,36.50,\"Card to read:\nParabéns, Avó!\""
  3402 => `"Bruno Novak,Graz,kettle,1,34.50,fragile`
  8012 => `Hiro Sato,Lyon,stool,1,49.00,"Ring twice, then wait"`
  8630 => "O'Neill, Amara,Cork,desk lamp,2,55.98,gift"
  9175 => "Elif Dubois,Ghent,3,54.75,fragile"
  else => none
}

const payments = """
  invoice,payee,email,paid_on,amount,settled
  2041,Harbor Print,accounts@harbor.example,2026-09-01,420.00,yes
  2042,"Lund, Ek & Co",billing@lundek.example,2026-09-01,96.50,yes
  2043,Northside Glass,pay@northside.example,2026-09-02,780.25,no
  2044,Okafor Freight,ops@okafor.example,2026-09-04,1,250.00,yes
  2045,Pine Street Deli,hello@pinest.example,2026-09-04,38.10,yes
  2046,Quill Legal,fees@quill.example,2026-09-07,900.00,no
  2047,Rowan Tiles, Ltd.,sales@rowan.example,2026-09-08,312.40,yes
  2048,Sable Coffee,beans@sable.example,2026-09-08,64.00,yes
  2049,Tern Couriers,2026-09-09,27.90,no
  2050,Umber Paints,trade@umber.example,2026-09-11,155.75,yes
  2051,Vale Electric,office@vale.example,2026-09-14,,610.00,yes
  2052,Wren Studio,ada@wren.example,2026-09-15,845.00,no
  """

const weather = """
  Datum;Station;Temperatur;Regen;Bemerkung;Druck
  01.03.2026;Kiel;4,5;0,0;klar;1021,4
  01.03.2026;Ulm;2,1;1,2;Nebel, später Sonne;1018,9
  02.03.2026;Kiel;5,0;3,4;Schauer;1012,0
  02.03.2026;Ulm;3,3;0,0;Sensor vereist
  Wert geschätzt;1015,2
  03.03.2026;Kiel;6,2;7,9;"Sturm; Böen aus West";998,7
  03.03.2026;Ulm;4,8;2,5;bedeckt;1004,1

  Datum;Station;Temperatur;Regen;Bemerkung;Druck
  04.03.2026;Kiel;5,7;0,3;wolkig;1009,6
  04.03.2026;Ulm;6,0;0,0;klar;1013,3
  05.03.2026;Kiel;7,1;0,0;klar;1019,8
  05.03.2026;Ulm;8,
  """

const parts = """
  sku|name|price|drawing
  B-110|"Hex bolt, M8"|0.35|"plans\\\\b110.pdf"
  P-204|"Copper pipe, 1/2\\" bore"|7.80|"plans\\\\p204.pdf"
  P-206|"Copper pipe, 3/4\\" bore"|9.95|"plans\\\\p206.pdf"
  P-208|"Copper pipe, 1" bore"|12.40|"plans\\\\p208.pdf"
  V-310|"Valve, hot|cold"|18.00|"plans\\\\v310.pdf"
  H-415|"Hinge, 3\\" brass"|4.25|"plans\\"
  H-416|"Hinge, 4\\" brass"|5.10|"plans\\\\h416.pdf"
  N-520|"Nails, 2\\" oval"|3.60|"plans\\\\n520.pdf"
  W-601|"Washer, M8"|0.05|"plans\\\\w601.pdf"
  """

const tie = """
  ash,elm;oak
  red,tan;blue
  north,east;south
  tin,lead;zinc
  """

const poems = """
  poet\tyear\topening
  Blake\t1794\t"Tyger Tyger, burning bright,
  In the forests of the night;"
  Dickinson\t1891\t"I'm nobody! Who are you?
  Are you nobody, too?"
  Poe\t1845\t"Once upon a midnight dreary, while I pondered, weak and weary,
  Over many a quaint and curious volume of forgotten lore"
  Rossetti\t1872\tWho has seen the wind?
  """
