// Reads a volume file, which is what the software found before anyone corrected it.
import ./ids { FragmentId }
import ./scores { Score }

// The whole volume is saved in one change to the store, which has to have room for it.
pub const max_fragments = 100_000
pub const max_links = 500_000
pub const max_file_size = 64 << 20

// A link's two fragments. The lower comes first, so that a link has just one key.
pub type Pair = (FragmentId, FragmentId)

pub fn pair(a: FragmentId, b: FragmentId) -> Pair {
  if a < b { (a, b) } else { (b, a) }
}

// Returns each fragment that's an end of any of these links, once.
pub fn ends_of(links: [Pair]) -> List<FragmentId> {
  claim every fragment: FragmentId { result.has(fragment) == is_end(fragment, links) }

  var fragments = Set<FragmentId>()
  for done, ends in links {
    invariant every fragment: FragmentId {
      fragments.has(fragment) == is_end(fragment, links[..done])
    }

    fragments.add(ends.0)
    fragments.add(ends.1)
  }

  fragments.keys()
}

pub spec fn is_end(fragment: FragmentId, links: [Pair]) -> Bool {
  any ends in links { ends.0 == fragment or ends.1 == fragment }
}

pub data Volume {
  threshold: Score = 0.5,  // A link that scores this much starts out joined.
  fragments: Set<FragmentId> = Set(),
  links: Map<Pair, Score> = Map(),
}

pub table Problem | message: Str {
  unknown_line    | "expected `link A B SCORE`, `fragment A` or `threshold SCORE`"
  bad_fragment    | "a fragment is a whole number from 0 to 2^63 - 1"
  bad_score       | "a score is from 0 to 1, with at most six decimal places"
  no_threshold    | "the threshold has to be above 0"
  self_link       | "a fragment can't be linked to itself"
  repeated        | "this link has been given already"
  too_large       | "a volume can have 100,000 fragments and 500,000 links"
}

pub data InvalidLine { line_number: Int, problem: Problem }

pub fn parse(text: Str) -> Volume fails InvalidLine {
  var volume = Volume {}, line_number = 0
  for stretch in text.lines() {
    // A line ends at LF, CRLF or CR, and `lines` knows only the first two.
    for line in stretch.split('\r') {
      line_number += 1
      (content, _) = line.cut('#')
      volume.add_line(content) catch problem { fail InvalidLine { line_number, problem } }
    }
  }

  volume
}

fn Volume.add_line(edit self, line: Str) fails Problem {
  match line.words().list() {
    [] => {}
    ["fragment", word] => @fragments.add(parse_fragment(word))
    ["link", a, b, score] => @add_link(parse_fragment(a), parse_fragment(b), parse_score(score))
    ["threshold", word] => {
      @threshold = parse_score(word)

      // A joined link that cost nothing to cut could be cut for no reason.
      if @threshold == 0 { fail Problem.no_threshold }
    }
    else => fail Problem.unknown_line
  }

  if @fragments.size > max_fragments or @links.size > max_links { fail Problem.too_large }
}

fn Volume.add_link(edit self, a: FragmentId, b: FragmentId, score: Score) {
  if a == b { fail Problem.self_link }
  if @links.has(pair(a, b)) { fail Problem.repeated }
  @fragments.extend([a, b])
  @links[pair(a, b)] = score
}

fn parse_fragment(word: Str) -> FragmentId {
  ids.parse_fragment(word) else fail Problem.bad_fragment
}

fn parse_score(word: Str) -> Score { scores.parse(word) else fail Problem.bad_score }
