// The report's tables and amounts, as plain text.
import unicode { Align }
import ./demand { Estimate }
import ./units { LitersEach }

// A column whose heading starts with > is aligned to the right.
pub fn section(title: Str, headings: [Str], rows: [List<Text>]) -> Text {
  if rows.is_empty() { return "{title}\nNone found.\n" }

  var lines: List<List<Text>> = [headings.map(heading => "{heading.trim_prefix(">")}")]
  lines.extend(rows)
  alignments = headings.map(heading => if heading.starts_with(">") { Align.right } else { :left })
  "{title}\n{unicode.format_table(lines, alignments)}"
}

pub fn liters(amount: Int) -> Text { "{amount.with_commas()} L" }

pub fn liters_each(amount: LitersEach) -> Text { "{amount.text().with_commas()} L" }

pub fn estimate(amount: Estimate) -> Text { worded_like(amount, liters(amount.liters)) }

// Words a figure that's just as sure as `amount`.
pub fn worded_like(amount: Estimate, figure: Str) -> Text {
  match amount.basis {
    :measured => figure
    :borrowed => "roughly {figure}"
    :partial if amount.liters > 0 => "{figure} + unknown"
    :partial => "unknown"
  }
}

pub fn hours(seconds: Int) -> Text { "{(F64(seconds) / F64(units.hour)).to_fixed(1)} h" }

// Lists the first few different names.
pub fn names(all: [Text]) -> Text {
  different = Set.of(all).keys()
  shown = different.first_items(3).join(", ")
  if different.size > 3 { "{shown} and {different.size - 3} more" } else { shown }
}

expect names(["A", "B", "A", "C", "D"]) == "A, B, C and 1 more"
expect section("A", ["Tank", ">Holds"], [["B", "5 L"]]) == "A\nTank  Holds\nB       5 L\n"
expect estimate(Estimate { basis: :partial }) == "unknown"
expect hours(5400) == "1.5 h"
