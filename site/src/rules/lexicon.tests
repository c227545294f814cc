expect look_up("DUCK") == Word { text: "DUCK", part: :noun, picture: "🦆" }
expect look_up("AGAIN.") == Word { text: "AGAIN.", part: :ending }
expect look_up("AGAIN") is none

test "no spelling is listed twice, so a word always has the same part of speech" {
  expect Set.of(words.map(word => word.text)).size == words.size
}

test "every part of speech has several words, in each edition" {
  edition = each(Edition.first, Edition.second)
  for part in Part.all {
    expect words_in(edition).count(word => word.part == part) >= 8
  }
}

test "the second edition gains sixteen words and loses one" {
  (before, after) = (words_in(:first), words_in(:second))
  gained = after.filter(word => not before.has(word))
  expect gained.map(word => "{word.part.name} {word.text}{word.picture}") == [
    "adjective SQUEAKY", "adjective MOULDY",
    "noun FLAMINGO🦩", "noun SLOTH🦥", "noun KANGAROO🦘", "noun MERMAID🧜", "noun ZOMBIE🧟",
    "noun DOUGHNUT🍩",
    "proper_name CLEOPATRA👑", "proper_name GODZILLA🦖",
    "verb JUGGLES", "verb CONFUSES", "verb MARINATES", "verb OUTRUNS",
    "ending LOUDLY.", "ending SIDEWAYS.",
  ]
  expect before.filter(word => not after.has(word)).map(word => word.text) == ["TODDLER"]
}

test "each byte of a word is one capital or mark, so its size is its width in cells" {
  for word in words {
    expect word.text.bytes.all(byte => byte is 'A'..='Z' | '.' | ',' | ':' | '!' | '?')
  }
}

test "A can come before any noun or adjective" {
  for word in words.filter(word => word.part is :noun | :adjective) {
    expect not "AEIOU".has(word.text[0])
  }
}

test "endings, and only endings, look like the end of a sentence" {
  for word in words {
    expect (word.part == :ending) == ".!?".has(word.text[word.text.size - 1])
  }
}

test "nouns and names, and only they, have pictures" {
  for word in words {
    expect (word.part is :noun | :proper_name) == (word.picture != "")
  }
}
