// Parses a line into a request. README.md lists the commands.
import ./ids { CellId, EditId, FragmentId, Target }
import ./refusal { Refusal }
import ./scores { Correction }

// Each outdated cell takes a search of the history, while other edits wait.
const max_cells_per_group = 100

pub type Request =
  | query(Query)
  | command(Command)
  | preview(Command)
  | watch(Target)
  | unwatch(Target)

pub type Query =
  | cells
  | find(Target)
  | fragments(CellId)
  | links(FragmentId)
  | history(CellId)
  | past_edit(EditId)
  | edits(Target)
  | separations(Target)

pub type Command =
  | merge(Target, Target)
  | split(List<Target>, List<Target>)
  | withdraw(separation: EditId)
  | undo(EditId)
  | score(FragmentId, FragmentId, Correction)

// What a request does with the data. That can be told even if there's no memory to parse it.
pub type Kind = edits | previews | reads

// A request's first word.
table Verb    | word: Str     | kind: Kind {
  cells       | "CELLS"       | :reads
  find        | "FIND"        | :reads
  fragments   | "FRAGMENTS"   | :reads
  links       | "LINKS"       | :reads
  history     | "HISTORY"     | :reads
  past_edit   | "EDIT"        | :reads
  edits       | "EDITS"       | :reads
  separations | "SEPARATIONS" | :reads
  watch       | "WATCH"       | :reads
  unwatch     | "UNWATCH"     | :reads
  merge       | "MERGE"       | :edits
  split       | "SPLIT"       | :edits
  withdraw    | "WITHDRAW"    | :edits
  undo        | "UNDO"        | :edits
  score       | "SCORE"       | :edits
  preview     | "PREVIEW"     | :previews
}

fn parse_verb(word: [u8]) -> Verb? { Verb.all.first_where(verb => word == verb.word) }

fn verb_of(line: [u8]) -> Verb? { parse_verb(try line.words().first()) }

// Returns none if the line doesn't begin with a command.
pub fn kind_of(line: [u8]) -> Kind? { (try verb_of(line)).kind }

pub fn parse(line: [u8]) -> Request fails Refusal {
  verb = verb_of(line) else fail Refusal.unknown

  // Whatever follows PREVIEW, it's at worst a mistake in its arguments.
  text = line.utf8() else fail if verb is :preview { Refusal.syntax } else { Refusal.unknown }
  parse_request(verb, text.words().list()[1..])
}

fn parse_request(verb: Verb, arguments: [Str]) -> Request {
  match verb {
    :cells => if arguments.is_empty() { :query(:cells) } else { fail Refusal.syntax }
    :find => :query(:find(parse_target(only(arguments))))
    :fragments => :query(:fragments(parse_cell(only(arguments))))
    :links => :query(:links(parse_fragment(only(arguments))))
    :history => :query(:history(parse_cell(only(arguments))))
    :past_edit => :query(:past_edit(parse_edit(only(arguments))))
    :edits => :query(:edits(parse_target(only(arguments))))
    :separations => :query(:separations(parse_target(only(arguments))))
    :watch => :watch(parse_target(only(arguments)))
    :unwatch => :unwatch(parse_target(only(arguments)))
    :merge => :command(parse_merge(arguments))
    :split => :command(parse_split(arguments))
    :withdraw => :command(:withdraw(parse_edit(only(arguments))))
    :undo => :command(parse_undo(arguments))
    :score => :command(parse_scoring(arguments))
    :preview => :preview(parse_previewed(arguments))
  }
}

fn parse_previewed(words: [Str]) -> Command {
  [first, ..] = words else fail Refusal.syntax
  match parse_verb(first) {
    some(:merge) => parse_merge(words[1..])
    some(:split) => parse_split(words[1..])
    some(:undo) => parse_undo(words[1..])
    else => fail Refusal.syntax
  }
}

fn parse_merge(arguments: [Str]) -> Command {
  [a, b] = arguments else fail Refusal.syntax
  :merge(parse_target(a), parse_target(b))
}

fn parse_split(arguments: [Str]) -> Command {
  [first, second] = arguments else fail Refusal.syntax
  :split(parse_group(first), parse_group(second))
}

fn parse_undo(arguments: [Str]) -> Command { :undo(parse_edit(only(arguments))) }

fn parse_scoring(arguments: [Str]) -> Command {
  [a, b, score] = arguments else fail Refusal.syntax
  :score(parse_fragment(a), parse_fragment(b), parse_correction(score))
}

fn only(arguments: [Str]) -> Str {
  [argument] = arguments else fail Refusal.syntax
  argument
}

fn parse_fragment(word: Str) -> FragmentId { ids.parse_fragment(word) else fail Refusal.syntax }

fn parse_cell(word: Str) -> CellId { ids.parse_cell(word) else fail Refusal.syntax }

fn parse_target(word: Str) -> Target { ids.parse_target(word) else fail Refusal.syntax }

fn parse_group(word: Str) -> List<Target> {
  group = word.split(',').map(item => parse_target(item))
  if group.count(target => target is :cell(_)) > max_cells_per_group { fail Refusal.too_many }
  group
}

fn parse_edit(word: Str) -> EditId { EditId(word.parse_digits(10) else fail Refusal.syntax) }

fn parse_correction(word: Str) -> Correction {
  score = scores.parse(word) else fail Refusal.syntax
  Correction.of(score) else fail Refusal.syntax
}
