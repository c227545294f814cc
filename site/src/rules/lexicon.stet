// Every word that the prompter can show.
//
// The words are chosen so that an ear for English mostly agrees with the grammar, though each has
// just one part of speech. Nouns are singular, verbs take an object, and no noun or adjective
// begins with a vowel, so that "A" suits them all. No adjective should read as a noun.
//
// Any change to an edition's words, even to their order, changes the scripts that links name. So
// words come and go only in a new edition.
import ./grammar { Part }

pub type Edition = first | second

pub const latest_edition = Edition.second

pub const longest_word = 10

// Each byte is one character that shows, so a word's size is its width, and it has no space in it.
pub type Spelling = Text where 1 <= it.size <= longest_word and it.bytes.all(is_printed)

fn is_printed(byte: u8) -> Bool { byte is '!'..='~' }

// `picture` is an emoji for the screen behind the newsreader. Only nouns and names have one.
pub data Word { text: Spelling, part: Part, picture: Text = "" }

const openers = "MEANWHILE, BREAKING: FINALLY, ELSEWHERE, SADLY, NEWSFLASH: ODDLY, UPDATE:"

const determiners = "A THE MY OUR YOUR EVERY NO ANOTHER"

const adjectives = """
  FURIOUS TINY DAMP HAUNTED SMUG DODGY FORMER GASSY LUMPY SOGGY BALD SHY SAD POSH WET TIPSY NERVOUS
  LUKEWARM PECKISH STICKY HANDSOME BAFFLED DISGRACED FERAL KNITTED SUSPICIOUS FLAMMABLE POMPOUS
  SPARE WOBBLY PICKLED LONELY SMARMY NUCLEAR CURSED BOGUS GLAMOROUS RETIRED
  """

const nouns = """
  DUCK=🦆 BADGER=🦡 VICAR=⛪ MAYOR=🎩 DENTIST=🦷 SANDWICH=🥪 LOBSTER=🦞 POTATO=🥔 ROBOT=🤖 LLAMA=🦙
  GHOST=👻 TOASTER=🍞 CLOWN=🤡 GOAT=🐐 HAMSTER=🐹 WIZARD=🧙 GRANNY=👵 TODDLER=👶 BANANA=🍌 PIG=🐷
  COW=🐄 BEE=🐝 PIE=🥧 HEN=🐔 CRAB=🦀 SWAN=🦢 SOFA=🛋️ TRACTOR=🚜 PENGUIN=🐧 MINISTER=💼 CACTUS=🌵
  VOLCANO=🌋 SNAIL=🐌 SAUSAGE=🌭 BANJO=🪕 SQUID=🦑 VAMPIRE=🧛 CABBAGE=🥬 SOCK=🧦 HEDGEHOG=🦔
  SCIENTIST=🔬 BAGUETTE=🥖 SNOWMAN=⛄ POODLE=🐩 KING=🤴 BATHTUB=🛁 DINOSAUR=🦕 WEATHERMAN=🌦️
  """

const proper_names = """
  BELGIUM=🧇 NASA=🚀 SATURN=🪐 WALES=🐉 GARY=👨 BRENDA=👩 SANTA=🎅 PARLIAMENT=🏛️ CANADA=🍁 FRANCE=🥐
  BIGFOOT=👣 ELVIS=🕺 NORWAY=🏔️ HOLLYWOOD=🎬 MOZART=🎹 ZEUS=⚡ TEXAS=🤠 DRACULA=🦇
  """

const verbs = """
  SUES WEDS BANS ROBS OUSTS BUYS ELECTS KIDNAPS BEFRIENDS OUTWITS DEFIES BLAMES DEVOURS UNVEILS
  ADOPTS IGNORES REPLACES INVENTS TICKLES INVADES SERENADES HYPNOTISES INFLATES ABOLISHES STARTLES
  FORGIVES MISPLACES BECOMES LICKS HAUNTS EVICTS DEFEATS INHERITS BETRAYS ADORES SWALLOWS
  PRIVATISES DENIES RESEMBLES HECKLES
  """

const prepositions = "IN ON OF WITH NEAR FROM UNDER BEHIND INSIDE FOR DESPITE WITHOUT ATOP ABOARD"

const conjunctions = "BUT SO WHILE BECAUSE UNLESS ALTHOUGH WHENEVER IF"

const endings = """
  AGAIN. TODAY. TONIGHT. ALLEGEDLY. ANYWAY. TWICE. SOMEHOW. TOO. NOW. OVERNIGHT. INDOORS. ABROAD.
  POLITELY. FOREVER. ONLINE. BADLY. PROBABLY. UPSTAIRS. SLOWLY. INSTEAD. DAILY. BACKWARDS.
  ALREADY! MAYBE?
  """

table first_entries(part: Part) -> Str {
  :opener      => openers
  :determiner  => determiners
  :adjective   => adjectives
  :noun        => nouns
  :proper_name => proper_names
  :verb        => verbs
  :preposition => prepositions
  :conjunction => conjunctions
  :ending      => endings
}

table added_in_second(part: Part) -> Str {
  :adjective   => "SQUEAKY MOULDY"
  :noun        => "FLAMINGO=🦩 SLOTH=🦥 KANGAROO=🦘 MERMAID=🧜 ZOMBIE=🧟 DOUGHNUT=🍩"
  :proper_name => "CLEOPATRA=👑 GODZILLA=🦖"
  :verb        => "JUGGLES CONFUSES MARINATES OUTRUNS"
  :ending      => "LOUDLY. SIDEWAYS."
  else         => ""
}

const first_words = read_entries(first_entries)
const second_additions = read_entries(added_in_second)
const second_words = first_words.filter(word => word.text != "TODDLER") + second_additions

pub table words_in(edition: Edition) -> [Word] {
  :first  => first_words
  :second => second_words
}

// These are the words of all the editions.
pub const words: List<Word> = first_words + second_additions

fn read_entries(entries: fn(Part) -> Str) -> List<Word> {
  var found = List<Word>()
  for part in Part.all {
    for entry in entries(part).words() {
      (text, picture) = entry.cut('=')
      found.push(Word { text, part, picture: picture else "" })
    }
  }

  found
}

// These read as nouns too, so no edition has them. Links that people have sent still have them.
pub const withdrawn: List<Word> = [
  Word { text: "GIANT", part: :adjective },
  Word { text: "ROGUE", part: :adjective },
  Word { text: "ROYAL", part: :adjective },
  Word { text: "SENIOR", part: :adjective },
  Word { text: "RUNAWAY", part: :adjective },
  Word { text: "BELOVED", part: :adjective },
]

pub fn look_up(text: Str) -> Word? { words.first_where(word => word.text == text) }
