import ./wording { column_name }

// The cells are given and returned as a line of data.csv.
fn shortened_line(header: Str, line: Str) -> Text? {
  row = Row { cells: line.split(',').map(cell => "{cell}") }
  shortened(header.split(',').map(column_name), row).map(made => made.cells.join(","))
}

test "each short form takes its own column's place, wherever and however its name is written" {
  header = "{each("short town", " SHORT  Town")},Town,price,product,Short Product"
  expect shortened_line(header, "Ashby,Ashby Magna,£5,sofa bed,bed") == "Ashby,Ashby,£5,bed,bed"
  expect shortened_line(header, ",Ashby Magna,£5,sofa bed,bed") == ",Ashby Magna,£5,bed,bed"
  expect shortened_line(header, ",Ashby Magna,£5,sofa bed,") is none
}

test "a column has short forms only if it names another" {
  other = each("short", "short ", "shorttown", "short-town", "short towns", "town short")
  expect shortened_line("town,,{other}", "Ashby Magna,note,Ashby") is none
}

test "a short form's own short form stands in for it alone" {
  expect shortened_line("town,short town,short short town", "aaa,aa,a") == "aa,a,a"
  expect shortened_line("short short town,short town,town", "a,aa,aaa") == "a,a,aa"
  expect shortened_line("short short town,short town,town", "a,,aaa") == "a,a,aaa"
}
