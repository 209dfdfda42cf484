# Reviews

## 2027-01-07, at b9fbe27

A second look, at what the review below left out. I found one small bug, which loses no data and gives
no wrong figure. That review's six cases are still open.

### Bug
1. **A sheet that's a link to another folder can't be opened or mixed in.** With the built program
   as `blend`:

       mkdir library work
       (cd library && printf 'c1 100%%\nsave rich\n' | blend)
       cd work && ln -s ../library/rich.sheet rich.sheet
       printf 'sheets\nopen rich\n' | blend

   - **The right answer** is `1  methane  100%` and its total. NOTES.md says "A sheet's file that's a
     link can be opened, but not saved to", with no exception. A name can't have a slash, so a link is
     the only way to use a sheet from a shared folder without copying it.
   - **What it did:** `sheets` lists `rich`, but `open rich` gets `error: ./rich.sheet: access is denied`,
     and the exit code is 1, though the file is readable. Before that comes a paragraph for a programmer,
     about package.stet and `Path.any_links`. `mix sheet rich 5%` fails in the same way. A link that
     stays inside the working folder does open.

### For the owner to decide
1. **Ctrl-\ during a search loses an unsaved sheet.** Type `c1 100%` and `mix h2 to wobbe 1`, and press
   it before the answer. The console ends with no warning. That's the key's usual job, but it's harmless
   at the prompt and under tee, and it's the next key to try when Ctrl-C doesn't stop a search.

### What I tried
- 1,000 chains of three mixes by share, with zeros, ties, the largest amounts and sheets named like
  `a to wobbe 5`, then saved, reopened and unmixed. All matched exact arithmetic of my own.
- 150 searches for the figure that a known share gives. Each reached it, and the step before didn't.
- 3,000 races of `save` against `save` or `save!`, on a sheet that both consoles had open. No save was
  lost unannounced. The `save!` is sometimes refused with "it's busy".
- 200 kills among saves, a limit on file size, a full standard output, and a working folder that was
  oddly named, renamed or deleted.
- About 20 odd sheet names and 20 hand-edited files, hard links, and a folder or a pipe as a sheet.
- Scripts with CRLF, tabs, a byte-order mark or UTF-16. About 30 more names, and 50 starts for Tab.
- A real terminal: pastes with tabs or CRLF, a paste recalled by Up, Ctrl-R, a tiny window, no TERM, a
  launcher script, output sent to a file, and pastes and searches after Ctrl-Z and `fg`.

## 2027-01-07, at f8f81a3

I found no bug. The cases under "For the owner to decide" could hurt a user, but may be what you want.

### What I tried
- About 85 odd lines: names, units, exponents, commas, control characters and bad UTF-8.
- C6+ at its edges: zero, the largest share, 8 to 10 decimals, moles, repeats, and around a mix.
- 1,500 random sheets with C6+, saved, reopened and finished. All matched exact arithmetic of my own.
- The largest search (about a second), a line of 5 MB, a script of 200,000 lines and a paste of 2,000.
- Files that were empty, cut short, doubled, linked, oddly named or replaced while open, and the
  console piped into itself. In 60 races of four consoles to save one name, exactly one won each time.
- A real terminal, with and without tee: pastes, typing ahead, history, and Ctrl-C, Ctrl-D, Ctrl-Z and
  Ctrl-\ at the prompt and during a search.

### For the owner to decide
Worst first. README.md or NOTES.md already names all but 2 and 4.

1. **A paste that the terminal doesn't mark runs on after an error.** With a good sheet saved as `keep`,
   paste `new`, `c1 90%`, `xenon 10%` and `save! keep` during a search, or under `TERM=dumb`. Xenon is
   refused, and then `keep` is replaced by a sheet of 90% methane alone. Pasted at the usual prompt,
   the same lines stop at the error.
2. **`quit` doesn't warn when the console has the only copy.** Type `c1 100%` and `save u`. Then delete
   u.sheet, or `save! u` from another console. `save` now says that something else has changed "u", but
   one `quit` leaves at once, and the sheet is gone. It had no changes since its last good save, so the
   rule on unsaved changes doesn't clearly ask for a warning.
3. **`C6 +0.05%` is n-hexane alone.** NOTES.md makes the plus a sign, while the ticket has spaces in
   the name ignored. After `c1 99.95%`, the sheet still totals 100%, and `finish` gives 37.774 MJ/m³
   where `C6+ 0.05%` gives 37.781. The only hint is an answer of one line, not three.
4. **Tab turns a gas that the catalog lacks into another.** `neon` and Tab gives `neopentane`, and
   `propyne` gives `propylene`. Go on with ` 1%` and Enter, and it's added unasked. Without Tab,
   `neon 1%` asks, as rule 5 of NOTES.md says. The new name does show before you press Enter.
5. **Ctrl-C loses an unsaved sheet under `TERM=dumb`.** Type `c1 100%` and press it once. The console
   ends with no warning.
6. **The figures may not suit billing.** Nobody has compared the catalog with ISO 6976:2016, and I had
   no copy either. There's also no correction for compressibility, which NOTES.md puts at about 0.2%.
