// Formats sheets, blends and refusals for the console. No text here ends with a line break.
import unicode
import ./blend { Blend, Refusal, hundred_percent, total }
import ./catalog { Component }
import ./numerals { fraction_text, number_text, ratio_text }
import ./properties { Properties }
import ./sheet { Line, Share, Sheet }

pub fn line_text(number: Int, line: Line) -> Text {
  "line {number}: {line.component.title} {share_text(line.share)}"
}

pub fn sheet_text(sheet: Sheet) -> Text {
  var rows = List<List<Text>>()
  for index, line in sheet.lines {
    rows.push(["{index + 1}", line.component.title, share_text(line.share)])
  }

  listing = if rows.is_empty() { "(no lines)" } else { columns(rows, [:right, :left, :right]) }
  "{listing}\ntotal {total_text(sheet)}, tolerance {percent_text(sheet.tolerance.units)}"
}

pub fn total_text(sheet: Sheet) -> Text {
  percent = total(sheet.lines, :percent)
  moles = total(sheet.lines, :moles)
  if moles == 0 { return percent_text(percent) }
  if percent == 0 { moles_text(moles) } else { "{percent_text(percent)} and {moles_text(moles)}" }
}

pub fn blend_text(sheet: Sheet, mixture: Blend) -> Text {
  figures = figures_text(Properties.of(mixture))
  "{basis_text(sheet)}\n\n{fractions_text(mixture)}\n\n{figures}"
}

// Says how the shares became fractions.
fn basis_text(sheet: Sheet) -> Text {
  percent = total(sheet.lines, :percent)
  if percent == 0 or total(sheet.lines, :moles) == 0 {
    return "Normalized from {total_text(sheet)}."
  }

  "The lines in moles divide the {percent_text(hundred_percent - percent)} that the others leave."
}

fn fractions_text(mixture: Blend) -> Text {
  var rows: List<List<Text>> = [["Component", "Mole fraction", "Exactly"]]
  for part in mixture.parts {
    rounded = fraction_text(part.weight, mixture.whole)
    rows.push([part.component.title, rounded, ratio_text(part.weight, mixture.whole)])
  }

  columns(rows, [:left, :right, :left])
}

fn figures_text(figures: Properties) -> Text {
  rows: List<List<Text>> = [
    ["Gross heating value", "{figures.heating_value} MJ/m³"],
    ["Relative density", "{figures.relative_density}"],
    ["Wobbe index", "{figures.wobbe_index} MJ/m³"],
  ]

  "{columns(rows, [])}\n(ideal gas, burned and metered at 15 °C and 101.325 kPa)"
}

pub fn refusal_text(sheet: Sheet, refusal: Refusal) -> Text {
  match refusal {
    :outside_tolerance(gap) => {
      "the shares add up to {gap_text(gap)}, and the tolerance is "
        + percent_text(sheet.tolerance.units)
    }
    :no_room_for_moles(gap) => {
      "the percent lines add up to {gap_text(gap)}, which leaves nothing for the lines in moles"
    }
  }
}

fn gap_text(gap: i128) -> Text {
  sum = percent_text(hundred_percent + gap)
  if gap == 0 { return sum }
  "{sum} ({percent_text(gap.abs())} {if gap < 0 { "short of" } else { "over" }} 100%)"
}

pub fn catalog_text(components: [Component]) -> Text {
  var rows: List<List<Text>> = [["Component", "Formula", "g/mol", "Gross kJ/mol"]]
  for one in components {
    rows.push([one.title, one.formula, "{one.molar_mass}", "{one.heat}"])
  }

  columns(rows, [:left, :left, :right, :right])
}

pub fn candidates_text(name: Str, candidates: [Component]) -> Text {
  var rows = List<List<Text>>()
  for index, one in candidates { rows.push(["  {index + 1})", one.title, one.formula]) }
  "\"{name}\" could be:\n{columns(rows, [:right])}\nType a number, or an empty line for none."
}

fn share_text(share: Share) -> Text {
  match share.unit {
    :percent => percent_text(share.amount.units)
    :moles => moles_text(share.amount.units)
  }
}

pub fn percent_text(billionths: i128) -> Text { "{number_text(billionths)}%" }
fn moles_text(billionths: i128) -> Text { "{number_text(billionths)} mol" }

fn columns(rows: [List<Text>], alignments: [unicode.Align]) -> Text {
  unicode.format_table(rows, alignments).trim_suffix("\n")
}
