// In a spreadsheet, 1,002 is a thousand and two in one country, and just over one in another, and
// so is 1.002. Only the rest of the table can say which.

pub data Doubt { line: Size, cell: Text }

// What a table's numbers have shown so far about the comma, or about the point.
pub type Mark {
  sign: u8,
  is_decimal: Bool = false,
  doubts: Map<Size, Doubt> = Map(),  // Each column's first number that could be read both ways.
  unmarked: Set<Size> = Set(),       // The columns that have a number without the mark.
}

pub fn Mark.new(sign: u8) -> Mark { Mark { sign } }

pub fn Mark.see(edit self, cell: Str, column: Size, line: Size) {
  if @is_decimal { return }
  if not cell.bytes.has(@sign) {
    @unmarked.add(column)
  } else if not could_group_thousands(cell.bytes, @sign) {
    @is_decimal = true
  } else if not @doubts.has(column) {
    @doubts[column] = Doubt { line, cell }
  }
}

// A column with a fixed three decimals has the mark in every cell. If only some have it, and it's
// never clearly a decimal mark, it may well separate thousands.
pub fn Mark.doubt(self) -> Doubt? {
  if @is_decimal { return none }
  for column, doubt in @doubts {
    if @unmarked.has(column) { return doubt }
  }

  none
}

fn could_group_thousands(number: [u8], sign: u8) -> Bool {
  (before, after) = (number.strip_prefix("-") else number).cut(sign)
  1 <= before.size <= 3 and before[0] != '0' and after?.size == 3
}
