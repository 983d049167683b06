const on_disk: [(Str, Str)] = embed "rules/"

test "an edit anywhere in the numbers, the story or their code changes the fingerprint" (
  place: Size,
) {
  expect fingerprint_of(on_disk) == fingerprint
  for edited_file, (name, source) in on_disk {
    // This adds a digit to the end of a line, so that the file is still valid text.
    var lines = source.lines().map(line => Text(line))
    lines[place % lines.size].add("1")
    edited = lines.join("\n") + "\n"
    var folder: List<(Str, Str)> = on_disk
    folder[edited_file] = (name, edited)
    expect (name, fingerprint_of(folder) != fingerprint) == (name, not name.ends_with(".tests"))
  }
}

test "the rules take nothing from outside rules/, where an edit would give old saves no notice" {
  for (name, source) in on_disk {
    if name.ends_with(".tests") { continue }
    borrowed = source.lines().filter(line => reaches_outside(line.trim()))
    expect (name, borrowed) == (name, [])
  }
}

fn reaches_outside(line: Str) -> Bool {
  line.starts_with("import /") or (not line.starts_with("//") and line.contains("../"))
}

test reaches_outside {
  "import ../tuning"                        => true
  "import /site/src/tuning"                 => true
  `const story: Str = embed "../story.txt"` => true
  "import ./people"                         => false
}
