// Two groups of fragments that a researcher says are different cells.
import ./cut { Mark }
import ./ids { FragmentId }

pub data Groups { first: Set<FragmentId>, second: Set<FragmentId> }

pub fn Groups.mark_of(self, fragment: FragmentId) -> Mark {
  if @first.has(fragment) { :first } else if @second.has(fragment) { :second } else { :unmarked }
}
