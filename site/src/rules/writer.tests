fn write(seed: Int, count: Int) -> List<Line> {
  var writer = Writer(seed), lines = List<Line>()
  for _ in 0..count { lines.push(writer.next_line()) }
  lines
}

fn words_of(lines: [Line]) -> List<Word> {
  lines.flat_map(written => written.platforms.map(platform => platform.word))
}

test "a line has three to five words, with a right one and a wrong one for each stage" (seed: Int) {
  for written in write(seed, 30) {
    parts = written.platforms.map(platform => platform.word.part)
    expect 3 <= parts.size <= 5
    for stage in Stage.all {
      expect 0 < parts.count(part => can_continue(stage, part)) < parts.size
    }
  }
}

test "every word on a line is the lexicon's, with its own part of speech" (seed: Int) {
  for word in words_of(write(seed, 10)) { expect lexicon.look_up(word.text) == word }
}

test "no noun comes twice in the first forty lines" (seed: Int) {
  nouns = words_of(write(seed, 40)).filter(word => word.part == :noun).map(word => word.text)
  expect Set.of(nouns).size == nouns.size
}

test "a seed repeats its script, and another seed gives another" {
  expect write(1, 5) == write(1, 5)
  expect write(1, 5) != write(2, 5)
}

test "every word in the lexicon gets a turn" {
  seen = Set.of(words_of(write(1, 3000)).map(word => word.text))
  expect lexicon.words.filter(word => not seen.has(word.text)) == []
}

fn thousand_scripts() -> List<Line> {
  List.filled_by(1000, seed => write(seed, 60)).flat_map(lines => lines)
}

test "no line of a thousand scripts has one of the six adjectives that read as nouns" {
  set_time_limit(2m)
  dealt = Set.of(words_of(thousand_scripts()).map(word => word.text))
  expect "GIANT ROGUE ROYAL SENIOR RUNAWAY BELOVED".words().list().filter(text => dealt.has(text))
    == []
}
