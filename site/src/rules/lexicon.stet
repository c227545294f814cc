// Every word that the prompter or a link can show.
//
// The words are chosen so that an ear for English mostly agrees with the grammar, though each has
// just one part of speech. Nouns are singular, verbs take an object, and no noun or adjective
// begins with a vowel, so that "A" suits them all. No adjective should read as a noun.
//
// Any change to an edition's words, even to their order, changes the scripts that links name. So
// words come and go only in a new edition.
import ./grammar { Part }

pub type Edition = first | second

pub const latest_edition = Edition.second

pub const longest_word = 10

// Each byte is one character that shows, so a word's size is its width, and it has no space in it.
pub type Spelling = Text where 1 <= it.size <= longest_word and it.bytes.all(is_printed)

fn is_printed(byte: u8) -> Bool { byte is '!'..='~' }

// `picture` is an emoji for the screen behind the newsreader. Only nouns and names have one.
pub data Word { text: Spelling, part: Part, picture: Text = "" }

// An edition has the words of the one before it, less those that it drops, and then those that it
// adds. An entry is a spelling, with any picture after an "=".
table added_by(edition: Edition, part: Part) -> Str {
  :first  | :opener      => """
    MEANWHILE, BREAKING: FINALLY, ELSEWHERE, SADLY, NEWSFLASH: ODDLY, UPDATE:
    """
  :first  | :determiner  => "A THE MY OUR YOUR EVERY NO ANOTHER"
  :first  | :adjective   => """
    FURIOUS TINY DAMP HAUNTED SMUG DODGY FORMER GASSY LUMPY SOGGY BALD SHY SAD POSH WET
    TIPSY NERVOUS LUKEWARM PECKISH STICKY HANDSOME BAFFLED DISGRACED FERAL KNITTED
    SUSPICIOUS FLAMMABLE POMPOUS SPARE WOBBLY PICKLED LONELY SMARMY NUCLEAR CURSED BOGUS
    GLAMOROUS RETIRED
    """
  :first  | :noun        => """
    DUCK=🦆 BADGER=🦡 VICAR=⛪ MAYOR=🎩 DENTIST=🦷 SANDWICH=🥪 LOBSTER=🦞 POTATO=🥔 ROBOT=🤖 LLAMA=🦙
    GHOST=👻 TOASTER=🍞 CLOWN=🤡 GOAT=🐐 HAMSTER=🐹 WIZARD=🧙 GRANNY=👵 TODDLER=👶 BANANA=🍌 PIG=🐷
    COW=🐄 BEE=🐝 PIE=🥧 HEN=🐔 CRAB=🦀 SWAN=🦢 SOFA=🛋️ TRACTOR=🚜 PENGUIN=🐧 MINISTER=💼 CACTUS=🌵
    VOLCANO=🌋 SNAIL=🐌 SAUSAGE=🌭 BANJO=🪕 SQUID=🦑 VAMPIRE=🧛 CABBAGE=🥬 SOCK=🧦 HEDGEHOG=🦔
    SCIENTIST=🔬 BAGUETTE=🥖 SNOWMAN=⛄ POODLE=🐩 KING=🤴 BATHTUB=🛁 DINOSAUR=🦕 WEATHERMAN=🌦️
    """
  :first  | :proper_name => """
    BELGIUM=🧇 NASA=🚀 SATURN=🪐 WALES=🐉 GARY=👨 BRENDA=👩 SANTA=🎅 PARLIAMENT=🏛️ CANADA=🍁
    FRANCE=🥐 BIGFOOT=👣 ELVIS=🕺 NORWAY=🏔️ HOLLYWOOD=🎬 MOZART=🎹 ZEUS=⚡ TEXAS=🤠 DRACULA=🦇
    """
  :first  | :verb        => """
    SUES WEDS BANS ROBS OUSTS BUYS ELECTS KIDNAPS BEFRIENDS OUTWITS DEFIES BLAMES DEVOURS
    UNVEILS ADOPTS IGNORES REPLACES INVENTS TICKLES INVADES SERENADES HYPNOTISES INFLATES
    ABOLISHES STARTLES FORGIVES MISPLACES BECOMES LICKS HAUNTS EVICTS DEFEATS INHERITS
    BETRAYS ADORES SWALLOWS PRIVATISES DENIES RESEMBLES HECKLES
    """
  :first  | :preposition => """
    IN ON OF WITH NEAR FROM UNDER BEHIND INSIDE FOR DESPITE WITHOUT ATOP ABOARD
    """
  :first  | :conjunction => "BUT SO WHILE BECAUSE UNLESS ALTHOUGH WHENEVER IF"
  :first  | :ending      => """
    AGAIN. TODAY. TONIGHT. ALLEGEDLY. ANYWAY. TWICE. SOMEHOW. TOO. NOW. OVERNIGHT. INDOORS.
    ABROAD. POLITELY. FOREVER. ONLINE. BADLY. PROBABLY. UPSTAIRS. SLOWLY. INSTEAD. DAILY.
    BACKWARDS. ALREADY! MAYBE?
    """

  :second | :adjective   => "SQUEAKY MOULDY"
  :second | :noun        => "FLAMINGO=🦩 SLOTH=🦥 KANGAROO=🦘 MERMAID=🧜 ZOMBIE=🧟 DOUGHNUT=🍩"
  :second | :proper_name => "CLEOPATRA=👑 GODZILLA=🦖"
  :second | :verb        => "JUGGLES CONFUSES MARINATES OUTRUNS"
  :second | :ending      => "LOUDLY. SIDEWAYS."
  :second | _            => ""
}

table dropped_by(edition: Edition) -> Str {
  :first  => ""
  // A headline such as KIDNAPS TODDLER is no joke to send to a friend.
  :second => "TODDLER"
}

// These read as nouns too, and were taken out before there were editions. Older links have them.
table withdrawn(part: Part) -> Str {
  :adjective => "GIANT ROGUE ROYAL SENIOR RUNAWAY BELOVED"
  else       => ""
}

// These are all the words that a link may have, whether or not they're still dealt.
pub const words: List<Word> = Edition.all.flat_map(additions) + read_entries(withdrawn)

pub fn look_up(text: Str) -> Word? { words.first_where(word => word.text == text) }

// The words that an edition deals.
pub fn words_in(edition: Edition) -> [Word] { words_by_edition[Int(edition)] }

const words_by_edition = list_editions()

fn list_editions() -> List<List<Word>> {
  var editions = List<List<Word>>(), dealt = List<Word>()
  for edition in Edition.all {
    dropped = dropped_by(edition).words().list()
    dealt.retain(word => not dropped.has(word.text))
    dealt.append(additions(edition))
    editions.push(dealt)
  }

  editions
}

fn additions(edition: Edition) -> List<Word> { read_entries(part => added_by(edition, part)) }

fn read_entries(entries: fn(Part) -> Str) -> List<Word> {
  var found = List<Word>()
  for part in Part.all {
    for entry in entries(part).words() {
      (text, picture) = entry.cut('=')
      found.push(Word { text, part, picture: picture else "" })
    }
  }

  found
}
