import ./helpers { bulletin_of }

expect Bulletin().transcript() == "" and Bulletin().stories() == []

test "a stumble is kept, and the sentence carries on from before it" {
  spoken = bulletin_of("THE SUES DUCK AGAIN. SUES BELGIUM TODAY.")
  expect spoken.transcript() == "THE SUES DUCK AGAIN. SUES BELGIUM TODAY."
  expect spoken.said.map(said => said.is_stumble) == [false, true, false, true, false, false, false]
  expect spoken.stumbles() == 2 and spoken.finished_stories() == 1
}

test "the second edition's words follow the same grammar" {
  story = bulletin_of("A SQUEAKY ZOMBIE CONFUSES MOULDY CLEOPATRA SIDEWAYS.")
  expect story.stumbles() == 0 and story.finished_stories() == 1

  spoken = bulletin_of(each("SLOTH FLAMINGO", "THE GODZILLA", "KANGAROO OUTRUNS LOUDLY."))
  expect spoken.stumbles() == 1 and spoken.said.last()?.is_stumble == true
}

test "each story has a line, even one that was cut off" {
  spoken = bulletin_of("PIG WEDS NASA TWICE. SADLY, MY")
  expect spoken.transcript() == "PIG WEDS NASA TWICE.\nSADLY, MY"
  expect spoken.stories().map(story => story.said.size) == [4, 2]
  expect spoken.stories().map(story => story.is_finished()) == [true, false]
}

test "the transcript splits back into the words that were said" (picks: List<u16>) {
  words = picks.map(pick => lexicon.words[Int(pick) % lexicon.words.size])
  var spoken = Bulletin()
  for word in words { _ = spoken.say(word) }
  expect spoken.transcript().replace("\n", " ") == words.map(word => word.text).join(" ")
}

test "a story's tail is whole words" {
  story = bulletin_of("PIG WEDS NASA").stories()[0]
  expect [3, 4, 8, 9, 12, 13].map(letters => story.tail(letters).said.size) == [0, 1, 1, 2, 2, 3]
}

test "a stumble gets no picture" {
  story = bulletin_of("PIG ON COW WEDS NASA HEN").stories()[0]
  expect story.last_pictures(2) == ["🐄", "🚀"]
}
