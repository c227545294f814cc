import codec
import sha256 { sha256 }
import ./helpers { cactus_seed, second_edition_additions, squid_seed }

fn write(seed: Seed, count: Int) -> List<Line> {
  var writer = Writer(seed), lines = List<Line>()
  for _ in 0..count { lines.push(writer.next_line()) }
  lines
}

fn words_of(lines: [Line]) -> List<Word> {
  lines.flat_map(written => written.platforms.map(platform => platform.word))
}

test "a line has three to five words, with a right one and a wrong one for each stage" (
  seed: Seed,
) {
  for written in write(seed, 30) {
    parts = written.platforms.map(platform => platform.word.part)
    expect 3 <= parts.size <= 5
    for stage in Stage.all {
      expect 0 < parts.count(part => can_continue(stage, part)) < parts.size
    }
  }
}

test "every word on a line is its edition's, with its own part of speech" (seed: Seed) {
  for word in words_of(write(seed, 10)) {
    expect lexicon.words_in(seed.edition).has(word) and lexicon.look_up(word.text) == word
  }
}

test "no noun comes twice in the first forty lines" (seed: Seed) {
  nouns = words_of(write(seed, 40)).filter(word => word.part == :noun).map(word => word.text)
  expect Set.of(nouns).size == nouns.size
}

test "a seed repeats its script, and another seed gives another" {
  expect write(Seed.latest(1), 5) == write(Seed.latest(1), 5)
  expect write(Seed.latest(1), 5) != write(Seed.latest(2), 5)
}

test "every word of an edition gets a turn" {
  edition = each(Edition.first, Edition.second)
  seen = Set.of(words_of(write(Seed { edition, number: 1 }, 3000)).map(word => word.text))
  expect lexicon.words_in(edition).filter(word => not seen.has(word.text)) == []
}

fn thousand_scripts(edition: Edition) -> List<Line> {
  List.filled_by(1000, number => write(Seed { edition, number }, 60)).flat_map(lines => lines)
}

test "no line of a thousand scripts has one of the six adjectives that read as nouns" {
  dealt =
    Set.of(words_of(thousand_scripts(each(Edition.first, Edition.second))).map(word => word.text))
  for text in "GIANT ROGUE ROYAL SENIOR RUNAWAY BELOVED".words() { expect not dealt.has(text) }
}

// How often each word comes in the first sixty lines of a thousand runs.
fn counts_when_live() -> Map<Text, Int> {
  var counts = Map<Text, Int>()
  for number in 0..1000 {
    for word in words_of(write(Seed.latest(number), 60)) { counts.get_or_insert(word.text, 0) += 1 }
  }

  counts
}

test "going live deals the second edition's sixteen words, and all of the first's but TODDLER" {
  before = Set.of(words_of(thousand_scripts(:first)).map(word => word.text))
  var expected = second_edition_additions.words().map(text => Text(text))
  for text in before {
    if text != "TODDLER" { expected.push(text) }
  }

  expect counts_when_live().keys().sorted() == expected.sorted()
}

// A line is less likely to have room for a long extra, so like is compared with like.
test "each word that the second edition added is dealt as often as the first's of its kind and length" {
  counts = counts_when_live()
  for text in second_edition_additions.words() {
    part = lexicon.look_up(text)?.part
    peers = lexicon.words_in(:first)
      .filter(word => word.part == part and (word.text.size - text.size).abs() <= 1)
      .filter_map(word => counts.get(word.text))
    usual = peers.sum() / peers.size
    expect ((counts.get(text) else 0) - usual).abs() < usual / 10
  }
}

// No program can tell how a word reads. So before you add one here, put it in front of WEDS DUCK
// AGAIN. If that's a good headline, the word is a noun too, and she'd stumble on good English.
const vetted_adjectives = """
  BAFFLED BALD BOGUS CURSED DAMP DISGRACED DODGY FERAL FLAMMABLE FORMER FURIOUS GASSY GLAMOROUS
  HANDSOME HAUNTED KNITTED LONELY LUKEWARM LUMPY MOULDY NERVOUS NUCLEAR PECKISH PICKLED POMPOUS POSH
  RETIRED SAD SHY SMARMY SMUG SOGGY SPARE SQUEAKY STICKY SUSPICIOUS TINY TIPSY WET WOBBLY
  """

test "the adjectives that are dealt are just those that someone has vetted" {
  var dealt = Set<Text>()
  for word in words_of(thousand_scripts(:first) + thousand_scripts(:second)) {
    if word.part == :adjective { dealt.add(word.text) }
  }

  vetted = vetted_adjectives.words().list()
  for text in dealt { expect vetted.has(text) }
  for text in vetted { expect dealt.has(text) }
}

test "no line of a thousand scripts has a word twice" {
  for written in thousand_scripts(each(Edition.first, Edition.second)) {
    texts = written.platforms.map(platform => platform.word.text)
    expect Set.of(texts).size == texts.size
  }
}

fn digest_of(lines: [Line]) -> Text {
  platforms = lines.flat_map(written => written.platforms)
  texts = platforms.map(each => "{each.column} {each.word.text} {each.word.part.name}")
  codec.hex(sha256(texts.join("\n")))[..16]
}

// People have links that name these scripts by their seeds, so don't change the digests. To deal
// other scripts, add an edition, and go on writing these ones for theirs.
test "each seed gives the script that it always has" {
  expect digest_of(thousand_scripts(:first)) == "6c8f1adf3c81b9a5"
  expect digest_of(write(Seed { edition: :first, number: 999_999_999 }, 20_000))
    == "73e9269e675a55af"
  expect digest_of(thousand_scripts(:second)) == "194c3cbfccf09429"
  expect digest_of(write(Seed { edition: :second, number: 999_999_999 }, 20_000))
    == "1cc41610bacc5fcf"
}

test "the script that the challenge tests use has these first ten lines" {
  lines =
    write(cactus_seed, 10).map(written => words_of([written]).map(word => word.text).join(" "))
  expect lines.join("\n") == """
    BIGFOOT OUTWITS CACTUS ZEUS INDOORS.
    CRAB BANS FOREVER. TINY TEXAS
    BECOMES ONLINE. WIZARD BETRAYS NASA
    SOGGY NEWSFLASH: BATHTUB UNVEILS BUT
    SADLY, MAYBE? SNAIL SWALLOWS
    BACKWARDS. OUR SUES MAYOR NO
    SPARE FRANCE INSIDE STARTLES SOCK
    DENTIST OVERNIGHT. OUSTS DEFEATS
    MY ANOTHER DEFIES ON CLOWN
    ABOLISHES SLOWLY. THE SCIENTIST
    """
}

test "the script that a page test goes live on has these first seventeen lines" {
  lines = write(squid_seed, 17).map(written => words_of([written]).map(word => word.text).join(" "))
  expect lines.join("\n") == """
    MAYOR PROBABLY. ELECTS YOUR SANTA
    ALTHOUGH INFLATES COW TIPSY
    MOZART INSTEAD. INVENTS SQUID THE
    PENGUIN TWICE. BIGFOOT JUGGLES
    LUKEWARM BADGER INDOORS. OUSTS
    ONLINE. VAMPIRE IGNORES NERVOUS
    DRACULA ABROAD. DEFIES INSIDE GASSY
    OVERNIGHT. SOCK SUES ANOTHER
    ADORES HOLLYWOOD CURSED BOGUS DAILY.
    INVADES UNVEILS IF BREAKING: WIZARD
    NO TINY MAYBE? SATURN BETRAYS
    FURIOUS DODGY BECAUSE SMUG LICKS
    ALLEGEDLY. ROBS BAFFLED DENTIST FROM
    REPLACES BELGIUM TOO. BAGUETTE SOGGY
    EVERY ATOP OUTRUNS DOUGHNUT GARY
    BADLY. HEDGEHOG HAUNTS ABOARD NASA
    PARLIAMENT ZOMBIE SIDEWAYS. OUTWITS
    """
}
