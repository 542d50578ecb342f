// Lemmas for naming the rows of a turned download by their places as given.
part of strands

proof fn same_rows_stay_true(
  links: [Link],
  origins: [Origin],
  moved: [Origin],
  index: Int,
  turned: [Download],
  given: [Download],
) {
  require are_turned(turned, given), are_true_to(links, origins, index, turned)
  require are_same_rows(origins, turned, moved, given)
  claim are_true_to(links, moved, index, given)

  own_places_agree(origins, turned, moved, given)
  spec rows = turned[index].rows
  prove is_reading_of(own_places(moved), rows, given[index].alternatives.is_reversible, given)
}

spec fn are_same_rows(a: [Origin], a_in: [Download], b: [Origin], b_in: [Download]) -> Bool {
  a.size == b.size and every at in 0..a.size {
    a[at].is_own == b[at].is_own
      and a[at].place.download == b[at].place.download
      and a[at].place.row_in(a_in) == b[at].place.row_in(b_in)
  }
}

proof fn own_places_agree(a: [Origin], a_in: [Download], b: [Origin], b_in: [Download]) {
  require are_same_rows(a, a_in, b, b_in)
  claim own_places(a).size == own_places(b).size
  claim every at, place in own_places(a) { place.row_in(a_in) == own_places(b)[at].row_in(b_in) }

  if a.size > 0 {
    own_places_agree(a[..a.size - 1], a_in, b[..b.size - 1], b_in)
  }
}
