import ./helpers { sample_after, send }

expect parse("") fails :unknown
expect parse("cells") fails :unknown
expect parse([0xff]) fails :unknown
expect parse("CELLS 1") fails :syntax
expect parse("FRAGMENTS 1") fails :syntax
expect parse("EDITS") fails :syntax
expect parse("UNDO c1") fails :syntax
expect parse("UNDO") fails :syntax
expect parse("FIND c") fails :syntax
expect parse("FIND -1") fails :syntax
expect parse("FIND 9223372036854775808") fails :syntax

expect parse("  FIND   9223372036854775807 ")
  == :query(:find(:fragment(FragmentId(Int.max_value()))))

type Word = number(Int) | cell(Int) | group(u8, u8) | other(Text)

test "any arguments get a reply of one line" (words: List<Word>) {
  arguments = words.first_items(2).map(word => match word {
    :number(n) => "{n}"
    :cell(n) => "c{n}"
    :group(fragment, cell) => "{fragment},c{cell}"
    :other(text) => text
  })

  var state = sample_after(["SPLIT 1 7"])
  for command in "FIND FRAGMENTS LINKS HISTORY EDIT EDITS SEPARATIONS MERGE SPLIT WITHDRAW UNDO".words() {
    reply = send(edit state, "{command} {arguments.join(" ")}")
    expect reply.words().first() is some("OK" | "ERR") and not reply.has('\n')
  }
}
