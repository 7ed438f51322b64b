// The kinds of scenery that a ride tests.
pub table Scenery | label: Str       | setting: Str {
  fields          | "Open fields"    | "in the open fields"
  sparse_poplars  | "Sparse poplars" | "past the sparse poplars"
  close_poplars   | "Close poplars"  | "under the close poplars"
  walls           | "Stone walls"    | "between the walls"
  fog             | "Fog"            | "in the fog"
}
