import ./helpers { bulletin_of }

expect encode(bulletin_of("SADLY, PIG WEDS NASA AGAIN.")) == "sadly-pig-weds-nasa-again"
expect decode(each("", "pig-", "pig-weds-you", "<b>pig</b>")) is none

// No two words differ only by their punctuation.
expect words_by_slug.size == lexicon.words.size

fn bulletin_from(picks: [u16]) -> Bulletin {
  var spoken = bulletin_of("THE")
  for pick in picks {
    _ = spoken.say(lexicon.words[Int(pick) % lexicon.words.size])
  }

  spoken
}

test "a bulletin comes back from its link, stumbles and all" (picks: List<u16>) {
  spoken = bulletin_from(picks)
  expect decode(encode(spoken))?.said == spoken.said
}

test "no bulletin comes from a link that's cut short" (picks: List<u16>) {
  whole = encode(bulletin_from(picks))
  for size in 0..whole.size { expect decode(whole[..size]) is none }
}

// A chat app would leave a last mark out of the link.
test "a link ends in a letter or a digit" (picks: List<u16>) {
  expect encode(bulletin_from(picks)).bytes.last() is some('a'..='z' | '0'..='9')
}
