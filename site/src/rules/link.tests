import ./grammar { Part }
import ./helpers {
  bulletin_of, cactus_link, cactus_route, cactus_seed, play_moves, play_route, squid_link,
  squid_route, squid_seed,
}
import ./writer { Writer }

expect encode(:words(bulletin_of("SADLY, PIG WEDS NASA AGAIN."))) == "25-sadly-pig-weds-nasa-again"
expect decode(each("", "pig-", "pig-weds-you", "<b>pig</b>")) is none
expect decode(each("0-", "3-you", "2-pig", "4-pig", "3pig", "99999999999999999999-pig")) is none

// This has lost a word from its middle.
expect decode("25-sadly-pig-nasa-again") is none

// No two words differ only by their punctuation.
expect words_by_slug.size == lexicon.words.size

fn bulletin_from(picks: [u16]) -> Bulletin {
  var spoken = bulletin_of("THE")
  for pick in picks {
    _ = spoken.say(lexicon.words[Int(pick) % lexicon.words.size])
  }

  spoken
}

test "a bulletin comes back from its link, stumbles and all" (picks: List<u16>) {
  spoken = bulletin_from(picks)
  expect decode(encode(:words(spoken))) == Link.words(spoken)
}

test "no bulletin comes from a link that's cut short" (picks: List<u16>) {
  whole = encode(:words(bulletin_from(picks)))
  for size in 0..whole.size { expect decode(whole[..size]) is none }
}

// A chat app would leave a last mark out of the link.
test "a link ends in a letter or a digit" (picks: List<u16>) {
  expect encode(:words(bulletin_from(picks))).bytes.last() is some('a'..='z' | '0'..='9')
}

// People have links with these words, so this list doesn't follow the lexicon, and never shrinks.
table words_sent(part: Part) -> Str {
  :opener      => "MEANWHILE, BREAKING: FINALLY, ELSEWHERE, SADLY, NEWSFLASH: ODDLY, UPDATE:"
  :determiner  => "A THE MY OUR YOUR EVERY NO ANOTHER"
  :adjective   => """
    FURIOUS TINY DAMP HAUNTED SMUG ROYAL FORMER ROGUE GIANT SOGGY BALD SHY SAD POSH WET TIPSY
    NERVOUS LUKEWARM RUNAWAY STICKY HANDSOME BAFFLED DISGRACED FERAL KNITTED SUSPICIOUS FLAMMABLE
    BELOVED SPARE WOBBLY PICKLED LONELY SENIOR NUCLEAR CURSED BOGUS GLAMOROUS RETIRED
    """
  :noun        => """
    DUCK BADGER VICAR MAYOR DENTIST SANDWICH LOBSTER POTATO ROBOT LLAMA GHOST TOASTER CLOWN GOAT
    HAMSTER WIZARD GRANNY TODDLER BANANA PIG COW BEE PIE HEN CRAB SWAN SOFA TRACTOR PENGUIN MINISTER
    CACTUS VOLCANO SNAIL SAUSAGE BANJO SQUID VAMPIRE CABBAGE SOCK HEDGEHOG SCIENTIST BAGUETTE
    SNOWMAN POODLE KING BATHTUB DINOSAUR WEATHERMAN
    """
  :proper_name => """
    BELGIUM NASA SATURN WALES GARY BRENDA SANTA PARLIAMENT CANADA FRANCE BIGFOOT ELVIS NORWAY
    HOLLYWOOD MOZART ZEUS TEXAS DRACULA
    """
  :verb        => """
    SUES WEDS BANS ROBS OUSTS BUYS ELECTS KIDNAPS BEFRIENDS OUTWITS DEFIES BLAMES DEVOURS UNVEILS
    ADOPTS IGNORES REPLACES INVENTS TICKLES INVADES SERENADES HYPNOTISES INFLATES ABOLISHES STARTLES
    FORGIVES MISPLACES BECOMES LICKS HAUNTS EVICTS DEFEATS INHERITS BETRAYS ADORES SWALLOWS
    PRIVATISES DENIES RESEMBLES HECKLES
    """
  :preposition => "IN ON OF WITH NEAR FROM UNDER BEHIND INSIDE FOR DESPITE WITHOUT ATOP ABOARD"
  :conjunction => "BUT SO WHILE BECAUSE UNLESS ALTHOUGH WHENEVER IF"
  :ending      => """
    AGAIN. TODAY. TONIGHT. ALLEGEDLY. ANYWAY. TWICE. SOMEHOW. TOO. NOW. OVERNIGHT. INDOORS. ABROAD.
    POLITELY. FOREVER. ONLINE. BADLY. PROBABLY. UPSTAIRS. SLOWLY. INSTEAD. DAILY. BACKWARDS.
    ALREADY! MAYBE?
    """
}

test "a link with no size still gives each word that was ever sent, with its part of speech" {
  for part in Part.all {
    texts = words_sent(part).words().list()
    slugs = texts.map(each => each.lower_ascii().bytes.filter(byte => not ".,:!?".has(byte)))
    text = slugs.map(bytes => bytes.utf8_lossy()).join("-")
    some(:words(spoken)) = decode(text) else panic("it was refused")
    expect spoken.said.map(said => said.word.text).join(" ") == texts.join(" ")
    expect spoken.said.all(said => said.word.part == part)
  }
}

fn link_for(route: Str) -> Link { :challenge(Recording.of(play_route(cactus_seed, route))) }

test "a challenge's link has its seed, its words and the lines that it missed" {
  (route, text) = each(
    (cactus_route, cactus_link),
    ("CACTUS BANS _ BUT", "25-330359800-cactus-bans1but"),
    ("_ _ NASA SOGGY", "21-330359800-2nasa-soggy"),
    ("ZEUS _ _", "14-330359800-zeus"),
  )
  expect encode(link_for(route)) == text and decode(text) == link_for(route)
}

test "a link names its script's edition, and its words have to be on that one" {
  link = Link.challenge(Recording.of(play_route(squid_seed, squid_route)))
  expect encode(link) == squid_link and decode(squid_link) == link
  expect decode(with_size(each("330359800-your-tipsy", "330359800v2-cactus-bans"))) is none
}

test "a challenge is refused if its edition isn't known" {
  mark = each("v", "v0", "v1", "v3", "v02", "v22", "v2v2", "V2", "é", "vé", "v-2", "-v2")
  expect decode(with_size("330359800{mark}-{each("cactus", "your")}")) is none
}

test "any run comes back from its link, and from no cut of it" (
  edition: Edition,
  number: u32,
  moves: [u8; 20],
) {
  link = Link.challenge(Recording.of(play_moves(Seed { edition, number }, concat([moves, [0]]))))
  whole = encode(link)
  expect decode(whole) == link and whole.bytes.last() is some('a'..='z')
  for size in 0..whole.size { expect decode(whole[..size]) is none }
}

test "a challenge is refused if it has no words, one that's off its line, or a number too large" {
  rest = each(
    "330359800",
    "330359800-",
    "330359800-cactus-",
    "330359800-cactus1",
    "330359800-cactus--bans",
    "330359800-cactusé",
    "330359800-bans",
    "330359800-cactus-zeus",
    "330359800-cactus1bans",
    "330359800-giant",
    "330359801-cactus-bans",
    "330359800-cactus999999999bans",
    "330359800-cactus9223372036854775807bans",
    "330359800-cactus99999999999999999999bans",
    "99999999999999999999-cactus",
  )
  expect decode("{rest.size}-{rest}") is none
}

test "with any one character changed, a link is refused, or has what a real run would" {
  whole = each(cactus_link, squid_link)
  var accepted = 0
  for at in 0..whole.size {
    for byte in u8(' ')..='~' {
      edited = "{whole[..at]}{Char(byte)}{whole[at + 1..]}"
      link = decode(edited) else continue
      :challenge(recorded) = link else panic("it opened as an older link")
      var route = List<Text>()
      for pick in recorded.picks() {
        route.grow_by(pick.line_index - route.size, "_")
        route.push(pick.word.text)
      }

      expect Recording.of(play_route(recorded.seed, route.join(" "))) == recorded
      accepted += 1
    }
  }

  // Each character is changed to itself, too.
  expect accepted >= whole.size
}

// This takes only words of at least so many letters, and misses some lines before each.
test "a link of 150 words has room for the site's address in 2,000 characters" {
  (shortest, least_missed) = each((1, 0), (10, 0), (10, 10), (10, 100))
  seed = Seed { edition: each(Edition.first, Edition.second), number: 999_999_999 }
  var script = Writer(seed), picks = List<Pick>(), line_index = 0, missed = 0
  while picks.size < 150 {
    longest = script.next_line().platforms.map(each => each.word).max_by(word => slug(word).size)
    if longest is some(word) and slug(word).size >= shortest and missed >= least_missed {
      picks.push(Pick { line_index, word })
      missed = 0
    } else {
      missed += 1
    }

    line_index += 1
  }

  link = Link.challenge(recording.replay(seed, picks) else panic("it was refused"))
  expect decode(encode(link)) == link
  expect encode(link).size < if least_missed < 100 { 1850 } else { 1970 }
}
