// The commands that only read.
import ./protocol { Query }
import ./scores
import ./state { State }

// Returns the words that follow OK in the reply.
pub fn run(state: State, query: Query) -> List<Text> {
  match query {
    :links(fragment) => state.links_of(fragment).map(((other, link)) => {
      "{other}:{scores.show(link.score)}:{if link.is_joined { "joined" } else { "apart" }}"
    })
  }
}
