import unicode

test "a text matches if it has the typed characters in order" {
  expect Query("gco").matches("git checkout")
  expect not Query("ocg").matches("git checkout")
  expect not Query("gitt").matches("git")
  expect not Query("a").matches("")
}

test "a space or a symbol is a character like any other" {
  expect Query("g c").matches("git checkout") and not Query("g c").matches("gcc")
  expect Query(".*").matches("a.b*") and not Query(".*").matches("ab")
}

test "an empty query matches every text" (text: Text) { expect Query("").matches(text) }

test "by default, only the basic Latin letters ignore case" {
  expect Query("oF").matches("Open file")
  expect not Query("é").matches("Éclair")
  expect not Query("[").matches("\{")
}

test "the exact rule tells capitals from small letters" {
  expect Query("Of", :exact).matches("Open file")
  expect not Query("of", :exact).matches("Open file")
}

test "the caller's folding applies to both the query and the text" {
  expect Query("éCL", :fold(unicode.fold_char)).matches("Éclair")
  expect Query("ΟΔΟΣ", :fold(unicode.fold_char)).matches("οδος")
}

test "the bytes of different characters don't add up to a match" {
  // é is C3 A9, and these are C3 A3 and C2 A9.
  expect not Query("é").matches("ã©")
}
