fn set_of(objects: [u32]) -> ObjectSet {
  var set = ObjectSet.new()
  for object in objects { _ = set.add(object) }
  set
}

fn Holds.objects(self) -> List<u32> {
  var set = ObjectSet.new(), objects = List<u32>()
  @add_to(edit set)
  set.for_each(object => objects.push(object))
  objects.sorted()
}

test "a hold keeps its objects until it ends, apart from those that are freed" {
  var holds = Holds.new()
  holds.add(set_of([64, 65, 6400]), until: 3)
  holds.add(set_of([66, 640]), until: 5)
  expect not holds.move_on([Freed { page: 1, lanes: 0b110 }], now: 2)
  expect holds.objects() == [64, 640, 6400]

  // A freed object's id is held again, and the first hold's end doesn't cut that short.
  holds.add(set_of([65]), until: 5)
  expect holds.move_on([], now: 3) and holds.objects() == [65, 640]
  expect holds.move_on([], now: 5) and holds.is_empty()
}
