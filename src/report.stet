// Formats sheets, blends and refusals for the console. No text here ends with a line break.
import unicode
import ./blend { Blend, Gap, Part, Refusal, entered, hundred_percent, is_in_moles, total }
import ./catalog { Component }
import ./numerals {
  Billionths, fraction_text, is_exact_ratio, number_text, ratio_text, shortest_decimal, six_places,
}
import ./properties { Properties }
import ./sheet { Line, Share, Sheet }
import ./targets { Figure, OutOfReach }

spec fn in_percent(billionths: Int) -> [u8] { shortest_decimal(billionths, 9) + "%" }

// A total of percent lines, and how far that is from 100%.
spec fn total_and_gap(gap: Int) -> [u8] {
  sum = in_percent(100_000_000_000 + gap)
  if gap < 0 { return sum + " (" + in_percent(-gap) + " short of 100%)" }
  if gap > 0 { return sum + " (" + in_percent(gap) + " over 100%)" }
  sum
}

pub fn line_text(number: Int, line: Line) -> Text {
  "line {number}: {line.component.title} {share_text(line.share)}"
}

pub fn sheet_text(sheet: Sheet) -> Text {
  var rows = List<List<Text>>()
  for index, line in sheet.lines {
    rows.push(["{index + 1}", line.component.title, share_text(line.share)])
  }

  listing = if rows.is_empty() { "(no lines)" } else { columns(rows, [:right, :left, :right]) }
  "{listing}\ntotal {total_text(sheet)}, tolerance {percent_text(sheet.tolerance.units)}"
}

pub fn total_text(sheet: Sheet) -> Text {
  // A sheet that has one unit is totaled in that unit, whatever its shares.
  claim if is_in_moles(sheet) {
    result == shortest_decimal(entered(sheet.lines, :moles), 9) + " mol"
  }

  claim if sheet.lines.all(line => line.share.unit == :percent) {
    result == in_percent(entered(sheet.lines, :percent))
  }

  match sheet.units() {
    :only(:percent) => percent_text(total(sheet.lines, :percent))
    :only(:moles) => moles_text(total(sheet.lines, :moles))
    :both(_, _) => two_totals_text(total(sheet.lines, :percent), total(sheet.lines, :moles))
  }
}

// Percent and moles can't be added together, so each has a total. One of zero adds nothing to the
// other, and is left out. If both are zero, that leaves 0%, as for an empty sheet.
fn two_totals_text(percent: Billionths, moles: Billionths) -> Text {
  if moles == 0 { return percent_text(percent) }
  if percent == 0 { return moles_text(moles) }
  "{percent_text(percent)} and {moles_text(moles)}"
}

pub fn blend_text(sheet: Sheet, blend: Blend) -> Text {
  claim result.ends_with("\n\n{fractions_text(blend)}\n\n{figures_text(Properties.of(blend))}")

  figures = figures_text(Properties.of(blend))
  "Normalized from {total_text(sheet)}.\n\n{fractions_text(blend)}\n\n{figures}"
}

fn fractions_text(blend: Blend) -> Text {
  // The table has a heading, and then a row for each part, in order.
  claim any columns(rows, _) returned laid_out {
    result == laid_out
      and rows.size == blend.parts.size + 1
      and every i, part in blend.parts { is_row_of(rows[i + 1], part, blend.whole) }
  }

  var rows: List<List<Text>> = [["Component", "Mole fraction", "Exactly"]]
  for part in blend.parts { rows.push(fraction_row(part, blend.whole)) }
  columns(rows, [:left, :right, :left])
}

spec fn is_row_of(row: [Text], part: Part, whole: Int) -> Bool {
  whole > 0
    and row.size == 3
    and row[0] == part.component.title
    and row[1] == six_places(part.weight, whole)
    and is_exact_ratio(row[2], part.weight, whole)
}

fn fraction_row(part: Part, whole: i128) -> List<Text> {
  require part.weight >= 0, whole > 0
  claim is_row_of(result, part, whole)

  [part.component.title, fraction_text(part.weight, whole), ratio_text(part.weight, whole)]
}

fn figures_text(figures: Properties) -> Text {
  // Each figure follows its own label, with the very digits that the Wobbe rule is proved for.
  claim result.starts_with(
    "Gross heating value  "
      + fixed_point_text(figures.heating_value.units, 3)
      + " MJ/m³\nRelative density     "
      + fixed_point_text(figures.relative_density.units, 5)
      + "\nWobbe index          "
      + fixed_point_text(figures.wobbe_index.units, 3)
      + " MJ/m³\n"
  )

  """
    Gross heating value  {figures.heating_value} MJ/m³
    Relative density     {figures.relative_density}
    Wobbe index          {figures.wobbe_index} MJ/m³
    (ideal gas, burned and metered at 15 °C and 101.325 kPa)
    """
}

pub fn refusal_text(sheet: Sheet, refusal: Refusal) -> Text {
  claim if refusal is :outside_tolerance(gap) {
    result
      == "the shares add up to "
        + total_and_gap(gap)
        + ", and the tolerance is "
        + in_percent(sheet.tolerance.units)
  }

  claim if refusal is :both_units(percent_line, moles_line) {
    result.starts_with("line {percent_line} is in percent and line {moles_line} is in moles;")
  }

  match refusal {
    :outside_tolerance(gap) => {
      "the shares add up to {gap_text(gap)}, and the tolerance is "
        + percent_text(sheet.tolerance.units)
    }
    :both_units(percent_line, moles_line) => {
      "line {percent_line} is in percent and line {moles_line} is in moles; "
        + "give every line the same unit"
    }
    :zero_moles => "every share is 0 mol, so there's no gas"
  }
}

fn gap_text(gap: Gap) -> Text {
  claim result == total_and_gap(gap)

  sum = percent_text(hundred_percent + gap)
  if gap == 0 { return sum }
  "{sum} ({percent_text(gap.abs())} {if gap < 0 { "short of" } else { "over" }} 100%)"
}

spec fn figure_digits(figure: Figure, figures: Properties) -> [u8] {
  match figure {
    :wobbe => fixed_point_text(figures.wobbe_index.units, 3)
    :heating => fixed_point_text(figures.heating_value.units, 3)
    :density => fixed_point_text(figures.relative_density.units, 5)
  }
}

pub fn out_of_reach_text(gas: Str, figure: Figure, nearest: OutOfReach) -> Text {
  claim result
    == "no share of "
      + gas
      + " reaches that; the nearest is "
      + figure_digits(figure, nearest.figures)
      + ", at "
      + in_percent(nearest.share.units)

  printed = match figure {
    :wobbe => "{nearest.figures.wobbe_index}"
    :heating => "{nearest.figures.heating_value}"
    :density => "{nearest.figures.relative_density}"
  }

  "no share of {gas} reaches that; the nearest is {printed}, at {percent_text(nearest.share.units)}"
}

pub fn catalog_text(components: [Component]) -> Text {
  var rows: List<List<Text>> = [["Component", "Formula", "g/mol", "Gross kJ/mol"]]
  for one in components {
    rows.push([one.title, one.formula, "{one.molar_mass}", "{one.heat}"])
  }

  columns(rows, [:left, :left, :right, :right])
}

pub fn candidates_text(name: Str, candidates: [Component]) -> Text {
  var rows = List<List<Text>>()
  for index, one in candidates { rows.push(["  {index + 1})", one.title, one.formula]) }
  "\"{name}\" could be:\n{columns(rows, [:right])}\nType a number, or an empty line for none."
}

fn share_text(share: Share) -> Text {
  match share.unit {
    :percent => percent_text(share.amount.units)
    :moles => moles_text(share.amount.units)
  }
}

pub fn percent_text(billionths: Billionths) -> Text { "{number_text(billionths)}%" }
fn moles_text(billionths: Billionths) -> Text { "{number_text(billionths)} mol" }

fn columns(rows: [List<Text>], alignments: [unicode.Align]) -> Text {
  unicode.format_table(rows, alignments).trim_suffix("\n")
}
