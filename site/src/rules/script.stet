// The lines that a seed stands for, which are the same for every run and every link that has it.
import ./lexicon
import ./line { Line }
import ./writer { Seed, Writer }

// `written` counts the lines that it has given.
pub type Script { pub readonly seed: Seed, pub readonly written: Int = 0, writer: Writer }
  claim @written >= 0
    and writer_after(@seed, @written) is some(expected)
    and identical(@writer, expected)

pub fn Script.new(seed: Seed) -> Script {
  claim result.seed == seed and result.written == 0

  Script { seed, writer: Writer(seed) }
}

pub fn Script.next_line(edit self) -> Line {
  claim line_of(@seed, old @written) == some(result)
  claim @seed == old @seed and @written == old @written + 1

  (line, writer) = write_line(@writer) else panic("it always gives a line")
  @writer = writer
  @written += 1
  line
}

// This is `Writer.next_line` in a form that a claim can call, which takes a panic there as none.
fn write_line(take before: Writer) -> (Line, Writer)? {
  var writer = before
  line = writer.next_line()
  (line, writer)
}

spec fn writer_after(seed: Seed, count: Int) -> Writer? {
  claim if result is some(writer) { writer.edition == seed.edition }

  if count <= 0 { return Writer(seed) }
  (try write_line(try writer_after(seed, count - 1))).1
}

pub spec fn line_of(seed: Seed, index: Int) -> Line? {
  opaque

  claim if result is some(written) {
    every platform in written.platforms { lexicon.words_in(seed.edition).has(platform.word) }
  }

  (try write_line(try writer_after(seed, index))).0
}
