import ./grammar { Part }
import ./helpers { bulletin_of }

expect encode(bulletin_of("SADLY, PIG WEDS NASA AGAIN.")) == "25-sadly-pig-weds-nasa-again"
expect decode(each("", "pig-", "pig-weds-you", "<b>pig</b>")) is none
expect decode(each("0-", "3-you", "2-pig", "4-pig", "3pig", "99999999999999999999-pig")) is none

// This has lost a word from its middle.
expect decode("25-sadly-pig-nasa-again") is none

// No two words differ only by their punctuation.
expect words_by_slug.size == known_words.size

fn bulletin_from(picks: [u16]) -> Bulletin {
  var spoken = bulletin_of("THE")
  for pick in picks { _ = spoken.say(known_words[Int(pick) % known_words.size]) }

  spoken
}

test "a bulletin comes back from its link, stumbles and all" (picks: List<u16>) {
  spoken = bulletin_from(picks)
  expect decode(encode(spoken))?.said == spoken.said
}

test "no bulletin comes from a link that's cut short" (picks: List<u16>) {
  whole = encode(bulletin_from(picks))
  for size in 0..whole.size { expect decode(whole[..size]) is none }
}

// A chat app would leave a last mark out of the link.
test "a link ends in a letter or a digit" (picks: List<u16>) {
  expect encode(bulletin_from(picks)).bytes.last() is some('a'..='z' | '0'..='9')
}

// People have links with these words, so this list doesn't follow the lexicon, and never shrinks.
table words_sent(part: Part) -> Str {
  :opener      => "MEANWHILE, BREAKING: FINALLY, ELSEWHERE, SADLY, NEWSFLASH: ODDLY, UPDATE:"
  :determiner  => "A THE MY OUR YOUR EVERY NO ANOTHER"
  :adjective   => """
    FURIOUS TINY DAMP HAUNTED SMUG ROYAL FORMER ROGUE GIANT SOGGY BALD SHY SAD POSH WET TIPSY
    NERVOUS LUKEWARM RUNAWAY STICKY HANDSOME BAFFLED DISGRACED FERAL KNITTED SUSPICIOUS FLAMMABLE
    BELOVED SPARE WOBBLY PICKLED LONELY SENIOR NUCLEAR CURSED BOGUS GLAMOROUS RETIRED
    """
  :noun        => """
    DUCK BADGER VICAR MAYOR DENTIST SANDWICH LOBSTER POTATO ROBOT LLAMA GHOST TOASTER CLOWN GOAT
    HAMSTER WIZARD GRANNY TODDLER BANANA PIG COW BEE PIE HEN CRAB SWAN SOFA TRACTOR PENGUIN MINISTER
    CACTUS VOLCANO SNAIL SAUSAGE BANJO SQUID VAMPIRE CABBAGE SOCK HEDGEHOG SCIENTIST BAGUETTE
    SNOWMAN POODLE KING BATHTUB DINOSAUR WEATHERMAN
    """
  :proper_name => """
    BELGIUM NASA SATURN WALES GARY BRENDA SANTA PARLIAMENT CANADA FRANCE BIGFOOT ELVIS NORWAY
    HOLLYWOOD MOZART ZEUS TEXAS DRACULA
    """
  :verb        => """
    SUES WEDS BANS ROBS OUSTS BUYS ELECTS KIDNAPS BEFRIENDS OUTWITS DEFIES BLAMES DEVOURS UNVEILS
    ADOPTS IGNORES REPLACES INVENTS TICKLES INVADES SERENADES HYPNOTISES INFLATES ABOLISHES STARTLES
    FORGIVES MISPLACES BECOMES LICKS HAUNTS EVICTS DEFEATS INHERITS BETRAYS ADORES SWALLOWS
    PRIVATISES DENIES RESEMBLES HECKLES
    """
  :preposition => "IN ON OF WITH NEAR FROM UNDER BEHIND INSIDE FOR DESPITE WITHOUT ATOP ABOARD"
  :conjunction => "BUT SO WHILE BECAUSE UNLESS ALTHOUGH WHENEVER IF"
  :ending      => """
    AGAIN. TODAY. TONIGHT. ALLEGEDLY. ANYWAY. TWICE. SOMEHOW. TOO. NOW. OVERNIGHT. INDOORS. ABROAD.
    POLITELY. FOREVER. ONLINE. BADLY. PROBABLY. UPSTAIRS. SLOWLY. INSTEAD. DAILY. BACKWARDS.
    ALREADY! MAYBE?
    """
}

test "a link with no size still gives each word that was ever sent, with its part of speech" {
  for part in Part.all {
    texts = words_sent(part).words().list()
    slugs = texts.map(text => text.lower_ascii().bytes.filter(byte => not ".,:!?".has(byte)))
    spoken = decode(slugs.map(bytes => bytes.utf8_lossy()).join("-")) else panic("it was refused")
    expect spoken.said.map(said => said.word.text).join(" ") == texts.join(" ")
    expect spoken.said.all(said => said.word.part == part)
  }
}
