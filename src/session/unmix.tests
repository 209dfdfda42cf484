// What "unmix" brings back, and what ends it.
import system { FakeDisk, FakeStdout }
import server/scenarios { CommandResult }
import ../console { piped, stopped_at, with_console }

const mixing_steps: List<Step> = [
  :add(:methane, :moles),
  :add_c6_plus(:half),
  :change(1, none, :half),
  :change(0, none, :half),
  :mix(:butane),
  :mix_c4,
  :mix_sheet(:a),
  :mix_sheet(:b),
  :unmix,
  :mistake,
]

test "unmix brings back the units, and leaves the tolerance alone" with scenarios {
  with_console(() => {
    expect piped(["c1 5 mol", "mix n2 1%", "tolerance 2", "save a", "unmix"]).stdout
      .ends_with("saved a\n1  methane  5 mol\ntotal 5 mol, tolerance 2%\n")
  })
}

test "unmix outlasts a tolerance and a save, but not a removed line" with scenarios {
  with_console(() => {
    kept: List<Str> = ["c1 5 mol", "mix n2 10%", "tolerance 2", "save a", "unmix"]
    expect piped(kept + ["mix he 0%", "remove 2", "unmix"]) == CommandResult {
      exit_code: 1,
      stdout: """
        line 1: methane 5 mol (total 5 mol)
        mixed in 10% nitrogen
        1  methane   90%
        2  nitrogen  10%
        total 100%, tolerance 0.01%
        tolerance 2%
        saved a
        1  methane  5 mol
        total 5 mol, tolerance 2%
        mixed in 0% helium
        1  methane  100%
        2  helium     0%
        total 100%, tolerance 2%
        removed line 2: helium 0% (total 100%)

        """,
      stderr: "error: there's no mix to take back\n" + stopped_at(8),
    }
  })
}

test "opening a sheet ends unmix, even if it's the one that was mixed" with scenarios {
  with_console(() => {
    _ = piped(["c2 100%", "save a"])
    expect piped(["open a", "mix he 100%", "open a", "unmix"]) == CommandResult {
      exit_code: 1,
      stdout: """
        1  ethane  100%
        total 100%, tolerance 0.01%
        mixed in 100% helium
        1  ethane    0%
        2  helium  100%
        total 100%, tolerance 0.01%
        1  ethane  100%
        total 100%, tolerance 0.01%

        """,
      stderr: "error: there's no mix to take back\n" + stopped_at(4),
    }
  })
}

test "unmix brings back what the model does, after any two steps that follow a mix"
    with Fs, Disk, FileInfo, FileControl = FakeDisk.new(), Console, Stdout = FakeStdout.new() {
  compare([
    (true, :add(:methane, :moles)),
    (true, :add(:butane, :moles)),
    (true, :save(:a, false)),
    (true, :mix(:methane)),
    (true, each(steps + mixing_steps)),
    (true, each(steps + mixing_steps)),
    (true, :unmix),
    (true, :unmix),
    (true, :save(none, false)),
  ])
}
