fn is_sentence(parts: [Part]) -> Bool {
  var stage = Stage.start
  for i, part in parts {
    stage = stage_after(stage, part) else return false
    if stage == :start { return i == parts.size - 1 }
  }

  false
}

// GOOSE SUES BELGIUM AGAIN.
expect is_sentence([:noun, :verb, :proper_name, :ending])

// GOOSE SUES AGAIN.
expect not is_sentence([:noun, :verb, :ending])

// GOOSE SUES THE BELGIUM AGAIN.
expect not is_sentence([:noun, :verb, :determiner, :proper_name, :ending])

// This model follows the four rules at the top of grammar.stet, and knows nothing of stages.
type Parser { parts: [Part], at: Int = 0 }

fn Parser.accept(edit self, part: Part) -> Bool {
  if @parts.get(@at) != part { return false }
  @at += 1
  true
}

fn Parser.thing(edit self) -> Bool {
  var may_be_name = not @accept(:determiner)
  while @accept(:adjective) { may_be_name = true }
  @accept(:noun) or (may_be_name and @accept(:proper_name))
}

fn Parser.phrase(edit self) -> Bool { @thing() and (not @accept(:preposition) or @phrase()) }

fn Parser.clauses(edit self) -> Bool {
  @phrase() and @accept(:verb) and @phrase() and (not @accept(:conjunction) or @clauses())
}

fn parses(parts: [Part]) -> Bool {
  var parser = Parser { parts }
  _ = parser.accept(:opener)
  parser.clauses() and parser.accept(:ending) and parser.at == parts.size
}

// Any sentence that can be finished at all can be finished by the tail of NOUN VERB NOUN ENDING.
fn can_be_finished(parts: List<Part>) -> Bool {
  shortest: List<Part> = [:noun, :verb, :noun, :ending]
  [0, 1, 2, 3, 4].any(from => parses(parts + shortest[from..]))
}

fn compare_with_model(parts: List<Part>, stage: Stage) {
  for part in Part.all {
    longer = parts + [part]
    expect can_continue(stage, part) == can_be_finished(longer)
    next = stage_after(stage, part) else continue
    expect (next == :start) == parses(longer)
    if next != :start and longer.size < 8 { compare_with_model(longer, next) }
  }
}

test "the stages agree with the written grammar on every opening of up to eight words" {
  compare_with_model([], :start)
}
