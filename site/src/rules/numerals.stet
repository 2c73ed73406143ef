// Reads a table's numbers. In a spreadsheet, 1,002 is a thousand and two in one country, and just
// over one in another, and so is 1.002. Only the rest of the table can say which.
import ./unreadable { Unreadable }

// How one table writes its numbers, as far as it has been read.
pub type Numerals {
  has_decimal_commas: Bool,
  signs: List<DecimalSign> = [DecimalSign { sign: ',' }, DecimalSign { sign: '.' }],
}

// Where commas separate the cells, a point is the only decimal sign.
pub fn Numerals.new(separator: u8) -> Numerals { Numerals { has_decimal_commas: separator != ',' } }

pub fn Numerals.read(self, cell: Str) -> F64? {
  digits: Text = if @has_decimal_commas { cell.trim().replace(",", ".") } else { cell.trim() }
  number = try digits.to_float()
  if number.is_finite() { number } else { none }
}

// Notes what a row's numbers show about the two signs.
pub fn Numerals.see(edit self, row: [Text], columns: [Size], line: Size) {
  if not @has_decimal_commas { return }
  for column in columns {
    for edit sign in @signs { sign.see(row[column].trim(), column, line) }
  }
}

// Once every row has been seen, this fails if some number could still be read in two ways.
pub fn Numerals.settle(self) fails Unreadable {
  doubt = @signs.filter_map(sign => sign.doubt()).first() else return
  fail Unreadable {
    message: "Line {doubt.line}: “{doubt.cell}” could be thousands or a decimal. Leave out thousands separators, or give every number its decimals.",
  }
}

data Doubt { line: Size, cell: Text }

// What a table's numbers have shown so far about the comma, or about the point.
type DecimalSign {
  sign: u8,
  is_decimal: Bool = false,
  doubts: Map<Size, Doubt> = Map(),  // Each column's first number that could be read both ways.
  without: Set<Size> = Set(),        // The columns that have a number without the sign.
}

fn DecimalSign.see(edit self, cell: Str, column: Size, line: Size) {
  if @is_decimal { return }
  if not cell.bytes.has(@sign) {
    @without.add(column)
  } else if not could_group_thousands(cell.bytes, @sign) {
    @is_decimal = true
  } else if not @doubts.has(column) {
    @doubts[column] = Doubt { line, cell }
  }
}

// A column with a fixed three decimals has the sign in every cell. If only some have it, and it's
// never clearly a decimal sign, it may well separate thousands.
fn DecimalSign.doubt(self) -> Doubt? {
  if @is_decimal { return none }
  for column, doubt in @doubts {
    if @without.has(column) { return doubt }
  }

  none
}

fn could_group_thousands(number: [u8], sign: u8) -> Bool {
  (before, after) = (number.strip_prefix("-") else number).cut(sign)
  1 <= before.size <= 3 and before[0] != '0' and after?.size == 3
}
