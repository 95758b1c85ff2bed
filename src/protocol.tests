import ./helpers { sample_after, send }

expect parse("") fails :unknown
expect parse("cells") fails :unknown
expect parse([0xff]) fails :unknown
expect parse("CELLS 1") fails :syntax
expect parse("FRAGMENTS 1") fails :syntax
expect parse("EDITS") fails :syntax
expect parse("UNDO c1") fails :syntax
expect parse("UNDO") fails :syntax
expect parse("FIND c") fails :syntax
expect parse("FIND -1") fails :syntax
expect parse("FIND 9223372036854775808") fails :syntax

expect parse("  FIND   9223372036854775807 ")
  == :query(:find(:fragment(FragmentId(Int.max_value()))))

expect parse(" PREVIEW  UNDO 1") == :preview(:undo(EditId(1)))
expect parse("PREVIEWUNDO 1") fails :unknown
expect parse("PREVIEW SPLIT {"c1,".repeat(100)}c1 10") fails :too_many

test "only a merge, a split or an undo can be previewed" {
  rest = each("", "WITHDRAW 1", "CELLS", "WATCH 1", "EHLO", "MERGE 1", "PREVIEW UNDO 1", "undo 1")
  expect parse("PREVIEW {rest}") fails :syntax
  expect parse(concat(["PREVIEW ", [0xff]])) fails :syntax
}

test "a score is read by its value" {
  score = each("0.5", "0.50", ".5", "+0.5", "5e-1", "0.5000000")
  expect parse("SCORE 5 4 {score}") == :command(:score(FragmentId(5), FragmentId(4), 0.5))
}

test "a score is one number above 0 and at most 1, and is never rounded" {
  score = each("0.000000", "-0", "-0.5", "1.000001", "0.0000009", "1e-7", "1e999", "nan", "1 1")
  expect parse("SCORE 4 5 {score}") fails :syntax
}

type Word = number(Int) | cell(Int) | group(u8, u8) | other(Text)

fn is_reply(line: Str) -> Bool {
  line.words().first() is some("OK" | "ERR") and not line.has('\n')
}

test "any arguments get a reply of one line" (words: List<Word>) {
  arguments = words.first_items(2).map(word => match word {
    :number(n) => "{n}"
    :cell(n) => "c{n}"
    :group(fragment, cell) => "{fragment},c{cell}"
    :other(text) => text
  })

  var state = sample_after(["SPLIT 1 7"])
  for command in "FIND FRAGMENTS LINKS HISTORY EDIT EDITS SEPARATIONS MERGE SPLIT WITHDRAW UNDO".words() {
    for prefix in ["PREVIEW ", ""] {
      expect is_reply(send(edit state, "{prefix}{command} {arguments.join(" ")}"))
    }
  }

  for line in ["SCORE {arguments.join(" ")} 0.5", "SCORE 4 5 {arguments.join(" ")}"] {
    expect is_reply(send(edit state, line))
  }
}

test "a line's first word says what kind of request it is" {
  for word in ["MERGE", "SPLIT", "WITHDRAW", "UNDO", "SCORE"] {
    expect kind_of(" {word}\tx") == :edits
  }

  expect kind_of("PREVIEW") == :previews
  expect kind_of(each("CELLS", "EDIT 1", "WATCH 1", "UNWATCH")) == :reads
  expect kind_of(each("", "MERGED 1 2", "x CELLS")) is none
}
