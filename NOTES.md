# Notes

## Rules that must always hold
1. The mole fractions are exact ratios, in the proportions that I entered, and add up to exactly one.
2. If my shares are all in percent and miss 100% by more than the sheet's tolerance, I get the gap
   and no figures.
3. I never get figures for a sheet that has lines in both percent and moles, even if a share is zero.
4. No component is on two lines of my sheet.
5. The printed Wobbe index is the printed heating value over the square root of the printed
   relative density, rounded to its last digit.
6. If what I typed could mean several components, or only resembles one, I'm asked. Tab never swaps my
   text for a component that it only resembles.
7. No share that begins with a plus is accepted.
8. A line that's refused leaves my sheet as it was.
9. After a line of my script or paste is refused, no later line of it changes a sheet or a file, or
   prints figures. The warning about unsaved changes is a refusal too. A paste counts as typing if it
   has just one line, or if the terminal doesn't mark it.
10. A saved sheet reopens as I left it. Only `save!` replaces work that I haven't seen, which is another
    sheet, or one that has changed since this console opened or saved it. Mixing a sheet in doesn't
    count as seeing it.
11. At a terminal, `new`, `open`, `quit` and Ctrl-D never drop the only copy of my sheet unless I ask
    twice running. Any other line in between, or Ctrl-C, starts the count again. Even an empty sheet
    is the only copy if its file is gone, can't be read, or differs by a byte from what this console
    last saved or opened. A copy under another name doesn't count.
12. After a mix, my sheet totals exactly 100%, and each share is within a billionth of a percent of the
    exact mixture's.
13. After a mix to a target, `finish` prints the target or a figure past it, and no smaller step would
    have.
14. The three shares that a C6+ line adds are exactly 60%, 30% and 10% of the share that I typed, in
    its unit.

## Other rules

### Shares and figures
- A new sheet's tolerance is 0.01%. It can be from 0 to below 100%.
- A share needs its unit. It may be zero, has up to nine decimals, and is at most about 9.2 billion.
- A plus that touches the amount begins the share, so `c6 +1%` is refused, where a negative share would
  be. `c6 + 1%` is C6+.
- A sheet's name may end with a number, so in `mix sheet well 7 30%` only the last number is the share.
- A sheet that has both units is refused for that, before any complaint about its sum. Its total leaves
  out a unit that adds up to zero, and is 0% if both do. An empty sheet counts as one in percent.
- The heating value is the gross value by volume, for an ideal gas that's burned and metered at 15 °C
  and 101.325 kPa. Water has a small one, which is the heat that it gives up as it condenses.
- The decimal fractions are each rounded to six places, so only the exact ones always add up to one.
- `finish` doesn't close the sheet.

### Names and lists of candidates
- Case, spaces and hyphens in a name are ignored. "butane" and "pentane" ask which isomer.
- If the text resembles several components, Tab lists them and leaves the text, and each further Tab
  picks the next on the list.
- Anything but a number in answer to a list drops the waiting line, which counts as a refusal. It then
  runs as a command if it was typed, but not in a script or a paste, even if the list came before the
  paste. The end of a script drops the waiting line too.
- A number that isn't on the list is refused, and at a terminal the list still waits. So does one that
  a paste's last line raises.
- History lasts for one sitting.

### Scripts, pastes and links
- A script's "stopped at input line N" names the last line that was read, counting from 1, with empty
  lines and answers. It's printed even if no lines were left. A paste only says "the rest of the paste
  was left out" if some of its lines weren't run.
- A link counts as leading out of the working folder if any step of its way does, even one that comes
  back, as `../work/a.sheet` does. That's said whether or not there's a sheet at its end.

### C6+
- Its names only count when they're typed whole, and neither `catalog` nor Tab offers them.
- A ninth decimal is named before any repeated component. A repeat is refused as a new line of the
  lightest one would be.
- `edit` and `mix` refuse it where they'd look a component up, so their other errors come first.

### Mixing
- Both gases are normalized first. A mistake in the line is named first, then one in the current sheet,
  and only then is the other gas looked up.
- The result keeps the sheet's name, and the lines of zero from both gases.
- A saved sheet is read from its file at each mix.
- A target is compared with the figure that `finish` would print for the rounded sheet. "Past" is the
  far side from the figure at 0%. A target with more decimals than that figure isn't rounded.
- A search takes a few seconds at most, on any sheets.
- A `mix` that ends with a unit is by share, so `mix sheet a to wobbe 5%` looks for a sheet named
  "a to wobbe".
- Adding, editing or removing a line ends `unmix`, even by an edit that changes nothing, and so do `new`
  and `open`. Saving, setting the tolerance and anything that's refused don't.
