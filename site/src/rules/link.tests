import ./helpers { bulletin_of }

expect encode(bulletin_of("SADLY, PIG WEDS NASA AGAIN.")) == "sadly-pig-weds-nasa-again"
expect decode(each("", "pig-", "pig-weds-you", "<b>pig</b>")) is none

// No two words differ only by their punctuation.
expect words_by_slug.size == lexicon.words.size

test "a bulletin comes back from its link, stumbles and all" (picks: List<u16>) {
  var spoken = bulletin_of("THE")
  for pick in picks {
    _ = spoken.say(lexicon.words[Int(pick) % lexicon.words.size])
  }

  expect decode(encode(spoken))?.said == spoken.said
}
