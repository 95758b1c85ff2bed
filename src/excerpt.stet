// A part of a line, so that one of many megabytes can be sent without ever being held whole.
//
// A line is made of items, which are its words and the members of its lists. They're all added in
// order, and the excerpt keeps those from `start` up to `end`.
pub type Excerpt {
  start: Int,
  end: Int,
  pub readonly item_count: Int = 0,  // in the whole line
  pub readonly text: Text = "",
}

pub fn Excerpt.new(start: Int, end: Int) -> Excerpt { Excerpt { start, end } }

pub fn Excerpt.whole() -> Excerpt { Excerpt(0, Int.max_value()) }

// Whether it reaches the end of the line.
pub fn Excerpt.is_last(self) -> Bool { @item_count <= @end }

pub fn Excerpt.add(edit self, word: Str) { @add_items([word], it => "{it}") }

// A list is one word of the line, even if it's empty.
pub fn Excerpt.add_list<T>(edit self, items: [T], show: fn(T) -> Text) {
  if items.is_empty() { @add("-") } else { @add_items(items, show) }
}

fn Excerpt.add_items<T>(edit self, items: [T], show: fn(T) -> Text) {
  for index in max(@start - @item_count, 0)..min(@end - @item_count, items.size) {
    if index > 0 { @text.add(",") } else if @item_count > 0 { @text.add(" ") }
    @text.add(show(items[index]))
  }

  @item_count += items.size
}

// Returns a whole list, as one word of a line.
pub fn show_list<T>(items: [T], show: fn(T) -> Text) -> Text {
  var word = Excerpt.whole()
  word.add_list(items, show)
  word.text
}
