// The game's grammar, which is the English of headlines:
//
//     sentence = opener? clause (conjunction clause)* ending
//     clause   = phrase verb phrase
//     phrase   = thing (preposition thing)*
//     thing    = determiner? adjective* noun | (determiner? adjective+)? name
//
// It's read a word at a time, so that each landing can be judged as it happens.

// A part of speech. An ending is a word that carries a full stop, such as "AGAIN."
pub type Part =
  | opener
  | determiner
  | adjective
  | noun
  | proper_name
  | verb
  | preposition
  | conjunction
  | ending

// How far a sentence has got.
pub type Stage =
  | start
  | subject_due
  | subject_begun
  | subject_described
  | verb_due
  | object_due
  | object_begun
  | object_described
  | complete

// Gives the stage after one more word, or none if that word breaks the grammar.
pub table stage_after(stage: Stage, part: Part) -> Stage? {
  :start                 | :opener               => :subject_due
  :start or :subject_due | :determiner           => :subject_begun
  :start or :subject_due | :adjective            => :subject_described
  :start or :subject_due | :noun or :proper_name => :verb_due
  :subject_begun         | :adjective            => :subject_described
  :subject_begun         | :noun                 => :verb_due
  :subject_described     | :adjective            => :subject_described
  :subject_described     | :noun or :proper_name => :verb_due
  :verb_due              | :preposition          => :subject_due
  :verb_due              | :verb                 => :object_due
  :object_due            | :determiner           => :object_begun
  :object_due            | :adjective            => :object_described
  :object_due            | :noun or :proper_name => :complete
  :object_begun          | :adjective            => :object_described
  :object_begun          | :noun                 => :complete
  :object_described      | :adjective            => :object_described
  :object_described      | :noun or :proper_name => :complete
  :complete              | :preposition          => :object_due
  :complete              | :conjunction          => :subject_due
  :complete              | :ending               => :start
  _                      | _                     => none
}

pub fn can_continue(stage: Stage, part: Part) -> Bool { stage_after(stage, part) is not none }

// A sentence can always go on, and can always go wrong.
claim every stage: Stage {
  any part: Part { can_continue(stage, part) }
}

claim every stage: Stage {
  any part: Part { not can_continue(stage, part) }
}

// Only an ending finishes a sentence, and only a complete one.
claim every stage: Stage {
  every part: Part {
    (stage_after(stage, part) == some(Stage.start)) == (stage == :complete and part == :ending)
  }
}
