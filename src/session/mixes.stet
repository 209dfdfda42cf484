// Mixes a component or a saved sheet into the sheet.
part of session

fn Session.mix_gas(edit self, gas: commands.Gas, dose: Dose) {
  _ = blend.normalize(@sheet)  // This sheet's own error comes before any about the other gas.
  match gas {
    :component(name) => @apply_named(:mix(dose), name)
    :sheet(name) => @mix(saved_blend(name), "sheet {printf.replace_control_chars(name)}", dose)
  }
}

fn Session.mix(edit self, added: Blend, title: Str, dose: Dose) {
  claim if succeeds {
    has_gas_mixed_in(old @sheet, @sheet, added, dose) and @before_mix == old @sheet
  }

  claim if fails { @sheet == old @sheet and @before_mix == old @before_mix }

  mixer = Mixer(blend.normalize(@sheet), added, @sheet.tolerance)
  share = match dose {
    :share(given) => given
    :target(target) => targets.find_share(mixer, target) catch OutOfReach(nearest) {
      fail SessionError.out_of_reach(title, target.figure, nearest)
    }
  }

  @change_sheet_by_mix(mixer.mix(share))
  Console.print("mixed in {report.percent_text(share.units)} {title}")
  Console.print(report.sheet_text(@sheet))
}

fn saved_blend(name: storage.Name) -> Blend {
  sheet = storage.open(name).sheet
  blend.normalize(sheet) catch refusal { fail SessionError.in_saved_sheet(name, sheet, refusal) }
}
