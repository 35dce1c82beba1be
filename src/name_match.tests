// Every character that Unicode gives this property.
fn characters(property: Str) -> List<Char> {
  var found = List<Char>()
  for range in (unicode.property_ranges(property) else panic("that's a property")).chunks(2) {
    for code in range[0]..=range[1] { found.push(Char(u32(code))) }
  }

  found
}

test "no hidden character, or kind of space, dash or quotation mark, makes a name another" {
  for hidden in characters("Default_Ignorable_Code_Point") {
    pasted = "{hidden} O{hidden}ak {hidden} Cafe{hidden}\u{301}{hidden}"
    expect name_key(pasted) == name_key("Oak Café")
  }

  for space in characters("White_Space") { expect name_key("A{space}B") == name_key("A B") }
  for dash in characters("Dash_Punctuation") { expect name_key("A{dash}B") == name_key("A-B") }
  expect name_key("‘Al’ “Bo” Cyʼs") == name_key("'Al' \"Bo\" Cy's")
}

test "names that read differently are different" {
  names = ["Oak Cafe", "Oak Café", "OakCafe", "Oak-Cafe", "Oak Cafe 2", "Oak Cafe+", "橡树", "橡木"]
  expect Set.of(names.map(name => name_key(name))).size == names.size
}
