// The kinds of scenery that a ride tests.
pub table Scenery | label: Str {
  fields          | "Open fields"
  sparse_poplars  | "Sparse poplars"
  close_poplars   | "Close poplars"
  walls           | "Stone walls"
  fog             | "Fog"
}
