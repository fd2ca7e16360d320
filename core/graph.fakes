// Leaves a page's ids one generation, as if millions of objects had come and gone in it.
pub fn wear_out(edit graph: Graph, page: PageId) {
  graph.pages[page].generations = Column.of(last_generation - 1)
}
