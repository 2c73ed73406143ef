import ./helpers { complaint, points_in }
import ./reading { read }

test "a thousands separator isn't taken for a decimal sign" {
  expect complaint("frame\tid\tx\ty\n999\ta\t5\t0\n1,000\ta\t5\t0").starts_with("Line 3: “1,000”")
  expect complaint("frame\tid\tx\ty\n1\ta\t998.5\t0\n2\ta\t1,002\t0").starts_with("Line 3: “1,002”")
  expect complaint("frame;id;x;y\n1;a;1.002;0\n2;a;998,5;0").starts_with("Line 2: “1.002”")
}

test "three decimals are read as decimals, if the rest of the table shows that they are" {
  expect points_in("frame;id;x;y\n1;a;12,345;1\n2;a;12,400;1")
    == ["1 a 12345 1000", "2 a 12400 1000"]
  for other in ["0,125", "-0,125", "1,5", "1234,567"] {
    expect points_in("frame;id;x;y\n1;a;12,345;1\n2;a;12;{other}")[0] == "1 a 12345 1000"
  }

  expect points_in("frame,id,x,y\n1,a,12.345,1\n2,a,12,1")[0] == "1 a 12345 1000"
}

table Style        | thousands: Str | decimals: Str {
  plain            | ""             | ""
  points           | ""             | ".000"
  commas           | ""             | ",000"
  english          | ","            | ""
  english_decimals | ","            | ".0"
  german           | "."            | ""
  german_decimals  | "."            | ",0"
}

test "however a spreadsheet writes its numbers, they're read as they were meant, or refused" (
  style: Style,
  has_tabs: Bool,
  drawn: List<i16>,
) {
  places = [Int(998), 1002].list() + drawn.map(x => Int(x))
  cells = places.map(x => x.with_commas().replace(",", style.thousands) + style.decimals)
  rows = List.filled_by(cells.size, i => "{i};a;{cells[i]};0").join("\n")
  text = "frame;id;x;y\n{rows}".replace(";", if has_tabs { "\t" } else { ";" })
  if style.thousands != "" and complaint(text) != "none" { return }
  expect read(text, 10, 1).recording.points.map(it => Int(it.x)) == places.map(x => 1000 * x)
}
