fn Chain.write(edit self, language: Str, text: Words, basis: Basis? = none) {
  @versions[language] = revised(@versions.get(language), text, basis)
}

fn Chain.translate(edit self, language: Str, text: Words, source: Str) {
  @write(language, text, Basis {
    language: source,
    number: @versions.get(source)?.number else panic("no such source"),
  })
}

// English goes to Spanish, Portuguese and Galician in turn, and also to French.
fn relay() -> Chain {
  var chain = Chain {}
  chain.write("en", "Open at 9")
  chain.translate("es", "Abre a las 9", "en")
  chain.translate("pt", "Abre às 9", "es")
  chain.translate("gl", "Abre ás 9", "pt")
  chain.translate("fr", "Ouvre à 9 h", "en")
  chain
}

fn Chain.statuses(self) -> List<Status> { ["es", "pt", "gl", "fr"].map(it => @status(it)) }

test "a correction works its way down the chain, one translator at a time" {
  var chain = relay()
  expect chain.statuses() == [:current, :current, :current, :current]
  chain.write("en", "Open at 10")
  expect chain.statuses() == [:source_changed, :waiting, :waiting, :source_changed]
  chain.translate("es", "Abre a las 10", "en")
  expect chain.statuses() == [:current, :source_changed, :waiting, :source_changed]
  chain.translate("pt", "Abre às 10", "es")
  expect chain.statuses() == [:current, :current, :source_changed, :source_changed]
  expect chain.status("en") == :current and chain.status("de") == :missing
}

test "finding that the words are still right clears everything that waited on them" {
  var chain = relay()
  chain.write("en", "We open at 9")
  chain.translate("es", "Abre a las 9", "en")
  expect chain.statuses() == [:current, :current, :current, :source_changed]
}

test "a wording that's changed back has still changed" {
  var chain = relay()
  chain.write("en", "Open at 10")
  chain.write("en", "Open at 9")
  expect chain.status("es") == :source_changed
}

test "a fresh translation of a source that's behind isn't current, until it changes source" {
  var chain = relay()
  chain.write("en", "Open at 10")
  chain.translate("pt", "Abrimos às 9", "es")
  expect chain.status("pt") == :waiting
  chain.translate("pt", "Abrimos às 10", "en")
  expect chain.status("pt") == :current and chain.upstream("gl") == ["pt", "en"]
}

test "a language can't be translated from itself, from what's below it, or from nothing" {
  expect relay().downstream("es") == ["pt", "gl"]
  expect not relay().can_translate("es", each("es", "pt", "gl", "de"))
  expect relay().can_translate("es", each("en", "fr")) and relay().can_translate("de", "gl")
}

test "a loop is never current" {
  var chain = relay()
  chain.translate("es", "Abre a las 9", "gl")
  expect chain.statuses() == [:waiting, :waiting, :waiting, :current]
}

test "a doubt outranks its source's state, and those below wait unless their own source changed" {
  var chain = relay()
  chain.doubted.add("es")
  expect chain.statuses() == [:in_doubt, :waiting, :waiting, :current]
  chain.write("en", "Open at 10")
  expect chain.statuses() == [:in_doubt, :waiting, :waiting, :source_changed]
  chain.translate("es", "Abre a las 10", "en")
  chain.doubted.add("gl")
  expect chain.statuses() == [:in_doubt, :source_changed, :in_doubt, :source_changed]
}

test "a doubt about the original flags nothing" {
  var chain = relay()
  chain.doubted.add("en")
  expect chain.status("en") == :current and chain.statuses() == relay().statuses()
}

// ## A model
// It has no numbers. It's what people would do on paper: whoever changes a wording sticks a flag on
// each sheet that was translated from it. Sheet 0 is the original.

type Slot = Int where 0 <= it <= 4
data Sheet { text: Text, source: Int? = none, is_flagged: Bool = false, is_doubted: Bool = false }
data Step { slot: Slot, source: Slot, says_yes: Bool, is_from_old_screen: Bool, is_doubted: Bool }

fn sheets_above(sheets: Map<Int, Sheet>, slot: Int) -> List<Int> {
  source = sheets.get(slot)?.source else return []
  [source] + sheets_above(sheets, source)
}

fn paper_status(sheets: Map<Int, Sheet>, slot: Int) -> Status {
  sheet = sheets.get(slot) else return :missing
  if sheet.is_doubted { return :in_doubt }
  if sheet.is_flagged { return :source_changed }
  is_flagged_above = sheets_above(sheets, slot).any(it => {
    sheets.get(it) is some(above) and (above.is_flagged or above.is_doubted)
  })

  if is_flagged_above { :waiting } else { :current }
}

test "statuses agree with flags that are passed down by hand" (steps: List<Step>) {
  var chain = Chain {}, sheets = Map<Int, Sheet>()
  chain.write("0", "yes")
  sheets[0] = Sheet { text: "yes" }
  for step in steps {
    text: Words = if step.says_yes { "yes" } else { "no" }
    var sheet = Sheet { text }, basis: Basis? = none
    if step.slot != 0 {
      is_loop = step.source == step.slot or sheets_above(sheets, step.source).has(step.slot)
      is_allowed = sheets.has(step.source) and not is_loop
      expect chain.can_translate("{step.slot}", "{step.source}") == is_allowed
      if not is_allowed { continue }

      latest = chain.versions.get("{step.source}")?.number else panic("it's allowed")
      is_behind = step.is_from_old_screen and latest > 1
      basis = Basis {
        language: "{step.source}",
        number: if is_behind { latest - 1 } else { latest },
      }

      sheet = Sheet { text, source: step.source, is_flagged: is_behind }
    }

    chain.write("{step.slot}", text, basis)
    if sheets.get(step.slot)?.text != text {
      for _, edit other in sheets {
        if other.source == step.slot { other.is_flagged = true }
      }
    }

    _ = chain.doubted.swap_remove("{step.slot}")
    if step.is_doubted { chain.doubted.add("{step.slot}") }
    sheets[step.slot] = Sheet { ..sheet, is_doubted: step.is_doubted and step.slot != 0 }
    for slot in 0..=4 {
      expect chain.status("{slot}") == paper_status(sheets, slot)
      expect chain.upstream("{slot}") == sheets_above(sheets, slot).map(it => "{it}")
    }
  }
}
