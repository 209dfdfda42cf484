# Notes

## Open questions about the spec
- **Where does the catalog come from?** Its figures are meant to be those of ISO 6976:2016, but
  were entered without a copy of the standard. Compare them with one before billing by them.

## Rules that must always hold
1. The mole fractions are exact ratios, in the proportions that I entered, and add up to exactly one.
2. If my shares are all in percent and miss 100% by more than the sheet's tolerance, I get the gap
   and no figures.
3. No component is on two lines of my sheet.
4. The printed Wobbe index is the printed heating value over the square root of the printed
   relative density.
5. If what I typed could mean several components, or only resembles one, I'm asked.
6. A saved sheet reopens as I left it, and a save never replaces work that I haven't seen unless I
   insist.
7. A line that's refused leaves my sheet as it was.
8. After a line of my script or paste is refused, no later line of it changes a sheet or a file, or
   prints figures. A paste that the terminal doesn't mark counts as typing.
9. I never get figures for a sheet that has lines in both percent and moles.
10. After a mix, my sheet totals exactly 100%, and each share is within a billionth of a percent of the
    exact mixture's.
11. After a mix to a target, `finish` prints the target or a figure past it, and no smaller step would
    have.
12. The three shares that a C6+ line adds are exactly 60%, 30% and 10% of the share that I typed, in
    its unit.
13. Tab never swaps my text for a component that it only resembles.
14. At a terminal, `new`, `open`, `quit` and Ctrl-D never drop the only copy of my sheet without warning
    me.
15. No share that begins with a plus is accepted.

## Other rules
- A new sheet's tolerance is 0.01%. It can be from 0 to below 100%, and a gap equal to it passes.
- A share needs its unit. It may be zero, has up to nine decimals, and is at most about 9.2 billion.
  One that doesn't fit is refused, never rounded.
- `finish` refuses both units even if a share is zero. It names the first line in each, before any
  complaint about the sum. A sheet in moles needn't add up to anything.
- If every line is `0 mol`, so is the total, and `finish` and `mix` say that there's no gas. An empty
  sheet counts as one in percent.
- A line that ends with two numbers is refused, since "co 2 500 mol" could be CO or CO2. The exception
  is `mix sheet well 7 30%`, where only the last number is the share.
- The heating value is the gross value by volume, for an ideal gas that's burned and metered at 15 °C
  and 101.325 kPa. There's no correction for compressibility, which would add about 0.2%.
- The Wobbe index is worked out from the two printed figures, and rounded to its last printed digit.
- The decimal fractions are each rounded to six places, so only the exact ones always add up to one.
- Water has a small gross heating value, which is the heat that it gives up as it condenses.
- A whole name, formula or shorthand (`nC4`) picks its component, as do three or more letters that
  begin only one component's name. Case, spaces and hyphens are ignored. "butane" and "pentane" ask
  which isomer.
- Tab does nothing to text that resembles just one component. If it resembles several, Tab lists them
  and leaves the text, and each further Tab picks the next on the list.
- Anything but a number in answer to a list of candidates drops the waiting line, which counts as a
  refusal. It then runs as a command if it was typed, but not in a script or a paste of several
  lines, even if the list came before the paste. The end of a script drops the waiting line too.
- A number that isn't on the list is refused, and at a terminal the list still waits. So does one that
  a paste's last line raises.
- A script's "stopped at input line N" names the last line that was read, counting from 1, with empty
  lines and answers. It's printed even if no lines were left.
- `finish` doesn't close the sheet, and a sheet that doesn't sum can still be saved.
- `save` won't replace another sheet, or one that has changed since this console read it. `save!` will.
- A link counts as leading out of the working folder if any step of its way does, even one that comes
  back, as `../work/a.sheet` does. That's said whether or not there's a sheet at its end.
- At a terminal, `new`, `open`, `quit` and Ctrl-D have to be given twice running to discard unsaved
  changes. Any other line in between, or Ctrl-C, starts the count again. Piped input isn't warned.
- A sheet, even an empty one, is unsaved too if its file is gone, can't be read, or differs by a byte
  from what this console last saved or opened. A copy under another name doesn't count.
- The warning is a refusal, so it stops a paste. A paste that stops says "the rest of the paste was
  left out" if any of its lines weren't run. A paste of one line counts as typed.
- On a terminal that can't edit lines (`TERM=dumb`), Ctrl-C ends the console with no warning.
- History lasts for one sitting.

## C6+
- Its names are `C6+`, `C6 plus`, `hexanes+` and `hexanes plus`, and only whole. Case, spaces and hyphens
  are ignored. `catalog` and Tab don't know them.
- It adds all three lines or none. If the sheet already has n-hexane, n-heptane or n-octane, it's
  refused as a new line of the first of those would be, and the shares aren't merged.
- A share whose ninth decimal isn't zero is refused, before any complaint about a repeated component.
  One that no line could have, as with a tenth decimal, gets any new line's error.
- A plus that touches the amount begins the share, so `c6 +1%` is refused, where a negative share would
  be. `c6 + 1%` is C6+. An exponent, a tolerance or a target may have a plus.
- `edit` and `mix` refuse it where they'd look a component up, so their other errors come first.
  `mix sheet c6+ 5%` still means a saved sheet.

## Mixing
- Both gases are normalized first, so `finish` has to accept each by its own tolerance. A mistake in
  the line is named first, then one in the current sheet, and only then is the other gas looked up.
- The result is in percent, and keeps the sheet's name and tolerance. Its lines keep their order, new
  components follow in theirs, and lines of zero are kept from both.
- Shares are rounded down to nine decimals. Then the lines that lost most gain a billionth each, the
  earlier first in a tie, until the total is 100%.
- A saved sheet is read from its file at each mix. That doesn't count as opening or seeing it, so it
  doesn't let `save` replace it.
- A target is tried in steps of 0.001%, on the figure that `finish` would print for the rounded sheet.
  "Past" is the far side from the figure at 0%. A target with more decimals than that figure isn't
  rounded. If no step reaches it, the error has the nearest figure and the first step that gives it.
- A search takes a few seconds at most, on any sheets. At a terminal that edits lines, Ctrl-C neither
  stops it nor ends the console.
- A `mix` that ends with a unit is by share, so `mix sheet a to wobbe 5%` looks for a sheet named
  "a to wobbe". A share that's negative or has too many decimals is refused as in a new line.
- `unmix` brings back the lines from before the last mix, once, and leaves the tolerance alone. Adding,
  editing or removing a line ends that, even by an edit that changes nothing, and so do `new` and
  `open`. Saving, setting the tolerance and anything that's refused don't.
