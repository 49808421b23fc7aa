// Reads a printed report back.

// A section's rows, each without its blank cells.
pub fn rows(report: Str, title: Str) -> List<List<Text>> {
  part = report.split_text("\n\n").first_where(part => part.starts_with(title))
    else panic("the report has every section")
  part.lines()[2..].map(line => {
    line.split_text("  ").filter(cell => not cell.is_blank()).map(cell => "{cell.trim()}")
  })
}

pub fn hours(minutes: Int) -> Text { "{(F64(minutes) / 60.0).to_fixed(1)} h" }

// `liters` is the part that's known.
pub data Amount { liters: Int = 0, is_whole: Bool = true }

pub fn amount(cell: Str) -> Amount {
  if cell == "unknown" { return Amount { is_whole: false } }
  Amount {
    liters: liters(cell.trim_prefix("roughly ").trim_suffix(" + unknown")),
    is_whole: not cell.ends_with("unknown"),
  }
}

pub fn liters(cell: Str) -> Int {
  cell.strip_suffix(" L")?.replace(",", "").to_int() else panic("that's an amount")
}
