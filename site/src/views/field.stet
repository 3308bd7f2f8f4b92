// A form puts a field's message after its label, so the two share a box to stay together in a grid.
pub view Field(label: Str, children: view()) {
  <div><label>{label} children()</label></div>
}
