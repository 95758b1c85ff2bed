import ./helpers { sample_after, send }

expect parse("") fails :unknown
expect parse("cells") fails :unknown
expect parse([0xff]) fails :unknown
expect parse("CELLS 1") fails :syntax
expect parse("FRAGMENTS 1") fails :syntax
expect parse("EDITS") fails :syntax
expect parse("UNDO c1") fails :syntax
expect parse("UNDO") fails :syntax
expect parse("FIND c") fails :syntax
expect parse("FIND -1") fails :syntax
expect parse("FIND 9223372036854775808") fails :syntax

expect parse("  FIND   9223372036854775807 ")
  == :query(:find(:fragment(FragmentId(Int.max_value()))))

expect parse(" PREVIEW  UNDO 1") == :preview(:undo(EditId(1)))
expect parse("PREVIEWUNDO 1") fails :unknown
expect parse("PREVIEW SPLIT {"c1,".repeat(100)}c1 10") fails :too_many

test "only a merge, a split or an undo can be previewed" {
  rest = each("", "WITHDRAW 1", "CELLS", "WATCH 1", "EHLO", "MERGE 1", "PREVIEW UNDO 1", "undo 1")
  expect parse("PREVIEW {rest}") fails :syntax
  expect parse(concat(["PREVIEW ", [0xff]])) fails :syntax
}

type Word = number(Int) | cell(Int) | group(u8, u8) | other(Text)

test "any arguments get a reply of one line" (words: List<Word>) {
  arguments = words.first_items(2).map(word => match word {
    :number(n) => "{n}"
    :cell(n) => "c{n}"
    :group(fragment, cell) => "{fragment},c{cell}"
    :other(text) => text
  })

  var state = sample_after(["SPLIT 1 7"])
  for command in "FIND FRAGMENTS LINKS HISTORY EDIT EDITS SEPARATIONS MERGE SPLIT WITHDRAW UNDO".words() {
    for prefix in ["PREVIEW ", ""] {
      reply = send(edit state, "{prefix}{command} {arguments.join(" ")}")
      expect reply.words().first() is some("OK" | "ERR") and not reply.has('\n')
    }
  }
}
