// All that the newsreader has said in one run.
import ./grammar { Stage, can_continue, stage_after }
import ./lexicon { Word }

pub data Said { word: Word, is_stumble: Bool }

pub fn Said.ends_story(self) -> Bool { @word.part == :ending and not @is_stumble }

// One sentence, with any stumbles that she made on the way.
pub data Story { said: List<Said> = [] }

pub fn Story.is_finished(self) -> Bool { @said.last()?.ends_story() else false }

// As many of the last words as fit in this many letters, counting the spaces between them.
pub fn Story.tail(self, letters: Int) -> Story {
  var from = @said.size
  while from > 0 and @said[from - 1..].sum(said => said.word.text.size + 1) <= letters + 1 {
    from -= 1
  }

  Story { said: @said[from..] }
}

// The pictures of the last few things that the story is about, each just once.
pub fn Story.last_pictures(self, count: Int) -> List<Text> {
  var pictures = List<Text>()
  for said in reverse @said {
    picture = said.word.picture
    if said.is_stumble or picture.is_empty() or pictures.has(picture) { continue }
    if pictures.size < count { pictures.insert(0, picture) }
  }

  pictures
}

pub type Bulletin { pub readonly said: List<Said> = [], pub readonly stage: Stage = :start }
  // Only the words that she has said decide how far the sentence has got, and which were stumbles.
  claim @stage == stage_reached(@said)
  claim every i, one in @said {
    one.is_stumble == not can_continue(stage_reached(@said[..i]), one.word.part)
  }

// Where these words leave a sentence, passing over any that don't fit.
spec fn stage_reached(said: [Said]) -> Stage {
  latest = said.last() else return :start
  before = stage_reached(said[..said.size - 1])
  stage_after(before, latest.word.part) else before
}

// Two bulletins that have the same words agree on the first `count` of them, stumbles and all.
pub proof fn words_settle_stumbles(a: Bulletin, b: Bulletin, count: Int) {
  require 0 <= count <= a.said.size == b.said.size
  require every i, one in a.said { one.word == b.said[i].word }
  claim a.said[..count] == b.said[..count]

  if count > 0 { words_settle_stumbles(a, b, count - 1) }
}

pub fn Bulletin.new() -> Bulletin {
  claim result.said.is_empty() and result.stage == :start

  Bulletin {}
}

// She says the word whether or not it fits. After a stumble, the sentence picks up where it was.
pub fn Bulletin.say(edit self, word: Word) -> Said {
  claim result == Said { word, is_stumble: not can_continue(old @stage, word.part) }
  claim result.ends_story() == (old @stage == :complete and word.part == :ending)
  claim @said == old @said + [result]
  claim @stage == (stage_after(old @stage, word.part) else old @stage)

  next = stage_after(@stage, word.part)
  if next is some(stage) { @stage = stage }
  said = Said { word, is_stumble: next is none }
  @said.push(said)
  said
}

pub fn Bulletin.stumbles(self) -> Int { @said.count(said => said.is_stumble) }

pub fn Bulletin.finished_stories(self) -> Int { @said.count(said => said.ends_story()) }

// The last story may be unfinished, but none is empty.
pub fn Bulletin.stories(self) -> List<Story> {
  claim result.flat_map(story => story.said) == @said

  var stories = List<Story>(), current = List<Said>()
  for said in @said {
    current.push(said)
    if said.ends_story() { stories.push(Story { said: replace(edit current, []) }) }
  }

  if not current.is_empty() { stories.push(Story { said: current }) }
  stories
}

// The words and nothing else, with a line for each story.
pub fn Bulletin.transcript(self) -> Text {
  // It splits back into those words, with one space or line break between each and the next.
  claim if @said.is_empty() {
    result == ""
  } else {
    on_one_line(result.bytes).parts(' ') == spellings(@said)
  }

  var text = ""
  for i, said in @said {
    invariant if i == 0 {
      text == ""
    } else {
      on_one_line(text.bytes).parts(' ') == spellings(@said[..i])
    }

    spec before = on_one_line(text.bytes)
    if i > 0 {
      text.push(if @said[i - 1].ends_story() { '\n' } else { ' ' })
    }

    text.add(said.word.text)

    spec added = said.word.text.bytes
    prove on_one_line(text.bytes) == if i == 0 { added } else { before + [' '] + added }
  }

  text
}

spec fn spellings(said: [Said]) -> [[u8]] { said.map(each => each.word.text.bytes) }

spec fn on_one_line(bytes: [u8]) -> [u8] {
  bytes.map(byte => if byte == '\n' { ' ' } else { byte })
}
