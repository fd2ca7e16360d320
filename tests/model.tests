// Runs the collector beside an ordinary trace and a plain version, which share no code with it.

import clustermark { Collector, Handle, Options, Progress, Report }
import random
import ./plain { PlainCollector }

// An object's value is its number, which is never reused.
data PlainObject {
  handle: Handle,
  links: List<Int?>,
  // The collections since it was allocated, or its links last changed.
  quiet_for: Int = 0,
}

type Pair {
  heap: Collector<Int>,
  plain: PlainCollector,
  first_wait: Int,
  min_size: Int,
  budget: Size?,
  // A budget doesn't say which objects go first, so the plain version only speaks for a collector
  // that has none and has made no idle call.
  is_plain: Bool,
  objects: List<PlainObject> = [],
  alive: List<Int> = [],
  roots: List<Int> = [],
  // What each collection and idle call has returned.
  reports: List<Report> = [],
  progress: List<Progress> = [],
}

fn Pair.new(options: Options) -> Pair {
  budget = options.summary_budget
  Pair {
    heap: Collector.new(options),
    plain: PlainCollector.new(options),
    first_wait: options.first_wait,
    min_size: options.min_size,
    budget,
    is_plain: budget is none,
  }
}

fn ordinary_trace(objects: [PlainObject], roots: [Int]) -> List<Bool> {
  var is_reached = List.filled(objects.size, false), pending = copy roots
  while pending.pop() is some(number) {
    if is_reached[number] { continue }
    is_reached[number] = true
    pending.extend(objects[number].links.filter_map(link => link))
  }

  is_reached
}

fn Pair.allocate(edit self, slots: Size) -> Int {
  number = @objects.size
  handle = @heap.allocate(number, slots)
  @objects.push(PlainObject { handle, links: List<Int?>.filled(slots, none) })
  @plain.allocate(slots)
  @alive.push(number)
  number
}

fn Pair.set_link(edit self, source: Int, slot: Int, target: Int?) {
  @heap.set_link(@objects[source].handle, slot, target.map(number => @objects[number].handle))
  @plain.set_link(source, slot, target)
  if replace(edit @objects[source].links[slot], target) != target { @objects[source].quiet_for = 0 }
}

// Collects in both, and compares every object that there has ever been.
fn Pair.collect(edit self) -> Report {
  is_reached = ordinary_trace(@objects, @roots)
  entries = @alive.map(number => (number, @heap.entry_of(@objects[number].handle)))
  report = @heap.collect(@roots.map(number => @objects[number].handle))
  if @is_plain { expect report == @plain.collect(@roots) }
  count_before = @alive.size
  @alive.retain(number => is_reached[number])
  for number in @alive { @objects[number].quiet_for += 1 }
  expect report.survivors == @alive.size and @heap.count() == @alive.size
  expect report.freed == count_before - @alive.size

  // A cluster is accepted if its entry survives. All that's outside those takes a visit each.
  var accepted = Set<Handle>(), outside = 0
  for (number, entry) in entries {
    if entry is some(handle) and @heap.has(handle) {
      accepted.add(handle)
    } else if is_reached[number] {
      outside += 1
    }
  }

  expect report.clusters_accepted == accepted.size
  expect outside + accepted.size <= report.visits <= report.survivors

  joined = entries.count(((number, entry)) => {
    entry is none and is_reached[number] and @entry_of(number) is not none
  })

  expect joined <= report.newly_summarized <= (@budget else report.survivors)
  @expect_objects(is_reached, report.has_work_left)
  @reports.push(report)
  report
}

fn Pair.expect_objects(self, exists: [Bool], has_work_left: Bool) {
  if has_work_left { expect @alive.any(number => @entry_of(number) is none) }
  for number, object in @objects {
    expect @heap.get(object.handle) == if exists[number] { some(number) } else { none }
    if not exists[number] { continue }
    if @is_plain {
      expect @heap.entry_of(object.handle) == @plain.entry_of(number).map(at => @objects[at].handle)
    }

    for slot, link in object.links {
      expect @heap.link(object.handle, slot) == link.map(target => @objects[target].handle)
    }
  }
}

// Makes an idle call, which may only put objects in clusters if they're old enough and unchanged.
fn Pair.summarize(edit self, budget: Size) -> Progress {
  before = @alive.map(number => @entry_of(number))
  progress = @heap.summarize(budget)
  @is_plain = false

  var exists = List.filled(@objects.size, false), joined = 0
  for at, number in @alive {
    exists[number] = true
    if @entry_of(number) == before[at] { continue }
    expect before[at] is none and @objects[number].quiet_for >= @first_wait
    joined += 1
  }

  expect joined == progress.summarized and joined <= budget
  @expect_objects(exists, progress.has_work_left)
  @progress.push(progress)
  progress
}

// Each u8 picks among the objects, slots or roots that there are at the time.
type Step =
  | add_chain(u8, u8)
  | add_ring(u8, u8)
  | add_star(u8, u8)
  | link(u8, u8, u8)
  | unlink(u8, u8)
  | link_again_then_add(u8, u8)
  | add_root(u8)
  | move_root(u8, u8)
  | drop_root(u8)
  | collect(u8)

fn Pair.pick(self, choice: u8) -> Int { @alive[Int(choice) * 7 % @alive.size] }

fn Pair.write(edit self, source: u8, slot: u8, target: Int?) {
  number = @pick(source)
  slot_count = @objects[number].links.size
  if slot_count > 0 { @set_link(number, Int(slot) % slot_count, target) }
}

// A write that changes nothing comes just before one that does.
fn Pair.link_again_then_add(edit self, source: Int, choice: u8) {
  if @objects[source].links.is_empty() { return }
  slot = Int(choice) % @objects[source].links.size
  @set_link(source, slot, @objects[source].links[slot])
  @set_link(source, slot, @allocate(2))
}

// Returns the first object. Each has a spare slot for later steps to fill.
fn Pair.add_chain(edit self, size: Int, is_ring: Bool) -> Int {
  chain = List.filled_by(size, _ => @allocate(2))
  for at in 1..size { @set_link(chain[at - 1], 0, chain[at]) }
  if is_ring { @set_link(chain[size - 1], 0, chain[0]) }
  chain[0]
}

fn Pair.add_star(edit self, size: Int) -> Int {
  center = @allocate(size)
  for slot in 0..size { @set_link(center, slot, @allocate(slot % 3)) }
  center
}

// Makes a new shape a root, or hangs it from some object.
fn Pair.attach(edit self, first: Int, place: u8) {
  if place % 4 == 0 { @roots.push(first) } else { @write(place, 1, first) }
}

fn Pair.take_step(edit self, step: Step) {
  if @alive.is_empty() { @roots.push(@allocate(2)) }
  match step {
    :add_chain(size, place) => @attach(@add_chain(1 + size % 12, is_ring: false), place)
    :add_ring(size, place) => @attach(@add_chain(1 + size % 12, is_ring: true), place)
    :add_star(size, place) => @attach(@add_star(size % 20), place)
    :link(source, slot, target) => @write(source, slot, @pick(target))
    :unlink(source, slot) => @write(source, slot, none)
    :link_again_then_add(source, slot) => @link_again_then_add(@pick(source), slot)
    :add_root(object) => @roots.push(@pick(object))
    :move_root(root, object) => if not @roots.is_empty() {
      @roots[Int(root) % @roots.size] = @pick(object)
    }
    :drop_root(root) => if not @roots.is_empty() { @roots.remove(Int(root) % @roots.size) }
    :collect(times) => for _ in 0..=times % 4 { _ = @collect() }
  }
}

const eager = Options { first_wait: 1, longest_wait: 2, min_size: 2, target_size: 5 }

// A dissolved cluster's members are stable again in the collection that releases them.
const hasty = Options { first_wait: 1, longest_wait: 1, min_size: 2 }

test "the survivors are those of an ordinary trace" (steps: List<Step>) {
  var pair = Pair.new(each(eager, hasty, Options {}))
  for step in steps { pair.take_step(step) }
  _ = pair.collect()
}

fn random_step(edit rng: random.Rng) -> Step {
  (a, b, c) = (u8(rng.below(256)), u8(rng.below(256)), u8(rng.below(256)))
  match rng.below(21) {
    0 => :add_chain(a, b)
    1 => :add_ring(a, b)
    2 => :add_star(a, b)
    3..=10 => :link(a, b, c)
    11 => :unlink(a, b)
    12 => :add_root(a)
    13 => :move_root(a, b)
    14 => :drop_root(a)
    15 => :link_again_then_add(a, b)
    else => :collect(a)
  }
}

// Generated lists are short, so these runs supply the long histories.
test "the survivors are those of an ordinary trace in long runs" {
  var rng = random.new(each(0..40)), pair = Pair.new(each(eager, hasty, Options {}))
  for _ in 0..300 { pair.take_step(random_step(edit rng)) }
}

test "any options get the plain version's answers" (seed: Int) {
  var rng = random.new(seed)
  first_wait = 1 + rng.below(3)
  var pair = Pair.new(Options {
    first_wait,
    longest_wait: first_wait + rng.below(5),
    min_size: 2 + rng.below(5),
    target_size: 2 + rng.below(200),
  })

  for _ in 0..100 { pair.take_step(random_step(edit rng)) }
}

test "members that were visited from the side are tried as entries in the order of the roots" {
  var pair = Pair.new(hasty)
  first = pair.add_chain(3, is_ring: false)
  pair.roots = [first]
  _ = pair.collect()

  added = pair.allocate(1)
  pair.set_link(added, 0, first + 1)
  (roots, summarized) = each(([first + 1, added], 2), ([added, first + 1], 3))
  pair.roots = copy roots
  expect pair.collect().newly_summarized == summarized
}

// Each object has three slots, and many objects are roots, so most clusters are entered from the
// side.
fn Pair.tangle(edit self, size: Int, edit rng: random.Rng) {
  for _ in 0..size { _ = @allocate(3) }
  for _ in 0..size + rng.below(size) {
    @set_link(@any_object(edit rng), rng.below(3), @any_object(edit rng))
  }

  @roots = List.filled_by(1 + rng.below(size), _ => @any_object(edit rng))
}

fn Pair.expect_to_settle(edit self) {
  for _ in 0..30 { _ = @collect() }
  settled = @collect()
  expect settled.clusters_dissolved == 0 and settled.newly_summarized == 0
  for _ in 0..10 { expect @collect() == settled }
  @expect_no_strays_left()
  @expect_no_groups_left()
}

// A settled scene has no cluster that links to a loose object for every 64 of its members. This
// goes by the links and entry_of alone, so a slip that the plain version shares can't hide it.
fn Pair.expect_no_strays_left(self) {
  var sizes = Map<Handle, Int>(), strays = Map<Handle, Set<Int>>()
  for number in @alive {
    entry = @entry_of(number) else continue
    sizes.increment(entry)
    for target in @objects[number].links.filter_map(link => link) {
      if @entry_of(target) is none { strays.get_or_insert(entry, Set()).add(target) }
    }
  }

  for entry, size in sizes { expect 64 * (strays.get(entry)?.size else 0) < size }
}

// Nor has it a loose object that leads to enough others for a cluster.
fn Pair.expect_no_groups_left(self) {
  for top in @alive.filter(number => @entry_of(number) is none) {
    var group = Set<Int>(), pending: List<Int> = [top]
    while pending.pop() is some(number) {
      if @entry_of(number) is not none or not group.add(number) { continue }
      pending.extend(@objects[number].links.filter_map(link => link))
    }

    expect group.size < @min_size
  }
}

fn Pair.entry_of(self, number: Int) -> Handle? { @heap.entry_of(@objects[number].handle) }

const patient = Options { first_wait: 1, longest_wait: 4, min_size: 2, target_size: 6 }

test "whatever its shape and history, a scene that goes quiet settles" (
  seed: Int,
  steps: List<Step>,
) {
  var rng = random.new(seed), pair = Pair.new(each(patient, Options { longest_wait: 4 }))
  pair.tangle(3 + rng.below(30), edit rng)
  for step in steps { pair.take_step(step) }
  pair.expect_to_settle()
}

test "a quiet scene settles even if each new summary gets a poor entry" {
  var rng = random.new(each(0..1000)), pair = Pair.new(patient)
  pair.tangle(8, edit rng)
  pair.expect_to_settle()
}

// Returns a chain that leads to a list of some of the items.
fn Pair.add_view(edit self, items: [Int], edit rng: random.Rng) -> Int {
  (view, list) = (@add_chain(1 + rng.below(6), is_ring: false), @allocate(1 + rng.below(60)))
  @set_link(view, 1, list)
  for slot in 0..@objects[list].links.size { @set_link(list, slot, items[rng.below(items.size)]) }
  view
}

test "a scene settles after lists that share their items have come and gone" (seed: Int) {
  var rng = random.new(seed), pair = Pair.new(each(patient, Options { longest_wait: 4 }))
  var items = List<Int>()
  for _ in 0..1 + rng.below(8) {
    items.retain(item => pair.alive.has(item))
    for _ in 0..1 + rng.below(20) { items.push(pair.allocate(0)) }
    pair.roots.push(pair.add_view(items, edit rng))
    for _ in 0..rng.below(6) { _ = pair.collect() }
    if rng.below(2) == 0 { pair.take_step(:drop_root(u8(rng.below(256)))) }
  }

  pair.expect_to_settle()
}

test "a scene of chains and rings that goes quiet after random edits saves most visits" {
  var rng = random.new(each(0..40))
  var pair = Pair.new(Options { longest_wait: 4, target_size: each(16, 4096) })

  // The scene holds every shape, so that the writes can't free them all.
  scene = pair.allocate(30)
  pair.roots.push(scene)
  for slot in 0..30 {
    pair.set_link(scene, slot, pair.add_chain(10, is_ring: slot % 2 == 0))
  }

  for _ in 0..100 {
    pair.take_step(random_step(edit rng))
    pair.roots.push_unique(scene)
  }

  for _ in 0..20 { _ = pair.collect() }
  for _ in 0..5 {
    report = pair.collect()
    expect report.clusters_dissolved == 0 and report.newly_summarized == 0
    expect report.visits_saved() > report.survivors / 2
  }
}

test "a ring that can be a cluster saves most visits, wherever its roots have been" (seed: Int) {
  var rng = random.new(seed)
  min_size = 3 + rng.below(each(3, 30))
  size = min_size + rng.below(2 * min_size)
  var pair = Pair.new(Options { longest_wait: 4, min_size })
  _ = pair.add_chain(size, is_ring: true)
  for _ in 0..1 + rng.below(4) {
    pair.roots = List.filled_by(1 + rng.below(2), _ => pair.any_object(edit rng))
    for _ in 0..rng.below(8) { _ = pair.collect() }
  }

  pair.expect_to_settle()
  expect 2 * pair.collect().visits_saved() > size
}

// Only dense links make enough exits between two clusters for a trace to skip them together.
test "the survivors are those of an ordinary trace in a dense mesh" {
  var rng = random.new(each(0..30))
  var pair = Pair.new(Options { first_wait: 1, longest_wait: 2, target_size: 20 })

  for _ in 0..25 {
    // Each row's objects link to those of an earlier row, which may come to depend on it.
    row = pair.add_chain(24, is_ring: rng.below(2) == 0)
    if not pair.roots.is_empty() {
      earlier = pair.roots[rng.below(pair.roots.size)]
      for at in 1..24 {
        if pair.alive.has(earlier + at) { pair.set_link(row + at, 1, earlier + at) }
      }
    }

    pair.roots.push(row)
    _ = pair.collect()
    if rng.below(2) == 0 { pair.take_step(:drop_root(u8(rng.below(256)))) }
    pair.take_step(random_step(edit rng))
  }
}

// A grid, whose clusters have long borders, and groups of up to 150 objects of one size. Roots and
// new links land anywhere in them, and groups are replaced, which leaves holes to fill.
test "a scene with large groups gets the plain version's answers" {
  var rng = random.new(each(0..12))
  var pair = Pair.new(Options {
    first_wait: 1 + rng.below(2),
    longest_wait: 2 + rng.below(8),
    min_size: 2 + rng.below(3),
    target_size: 20 + rng.below(300),
  })

  scene = pair.allocate(5)
  pair.set_link(scene, 0, pair.add_grid(width: 12, size: 300))
  for _ in 0..40 {
    pair.roots = [scene]
    for _ in 0..rng.below(4) { pair.roots.insert(rng.below(2), pair.any_object(edit rng)) }
    match rng.below(6) {
      0 => pair.set_link(scene, 1 + rng.below(4), pair.add_group(edit rng))
      1 => {
        source = pair.any_object(edit rng)
        slots = pair.objects[source].links.size
        if source != scene and slots > 0 {
          pair.set_link(source, rng.below(slots), pair.any_object(edit rng))
        }
      }
      else => {}
    }

    _ = pair.collect()
  }

  pair.roots = [pair.any_object(edit rng)]
  _ = pair.collect()
}

test "a write is refused exactly for a freed handle or a missing slot" {
  var rng = random.new(each(0..6)), pair = Pair.new(Options {})
  pair.roots.push(pair.allocate(2))
  for _ in 0..30 {
    pair.set_link(pair.roots[0], rng.below(2), pair.add_group(edit rng))

    // The object that was written to last is the likeliest to take a shortcut.
    source = if rng.below(2) == 0 { pair.objects.size - 1 } else { pair.any_object(edit rng) }
    container = pair.allocate(20)
    pair.set_link(container, 0, source)
    if rng.below(2) == 0 { _ = pair.collect() }

    // If the container was freed, this may take its id.
    if rng.below(2) == 0 { pair.set_link(pair.allocate(20), 0, pair.roots[0]) }
    for number in [container, source] {
      slots = pair.objects[number].links.size
      for slot in [-1, slots, slots - 1] {
        pair.try_write(number, slot, target: rng.below(pair.objects.size))
      }
    }
  }

  _ = pair.collect()
}

fn Pair.try_write(edit self, source: Int, slot: Int, target: Int) {
  (from, to) = (@objects[source].handle, @objects[target].handle)
  if not @alive.has(source) {
    expect @heap.set_link(from, slot, to) fails :freed(handle) and handle == from
  } else if not 0 <= slot < @objects[source].links.size {
    expect @heap.set_link(from, slot, to) fails :no_such_slot(_)
  } else if not @alive.has(target) {
    expect @heap.set_link(from, slot, to) fails :freed(handle) and handle == to
  } else {
    @set_link(source, slot, target)
  }
}

fn Pair.any_object(self, edit rng: random.Rng) -> Int { @alive[rng.below(@alive.size)] }

fn Pair.add_grid(edit self, width: Int, size: Int) -> Int {
  cells = List.filled_by(size, _ => @allocate(4))
  for at, cell in cells {
    for axis, stride in [1, width] {
      if at < stride { continue }
      @set_link(cell, 2 * axis, cells[at - stride])
      @set_link(cells[at - stride], 2 * axis + 1, cell)
    }
  }

  cells[0]
}

// Returns a container. It leaves some of its items out, and they may link to anything.
fn Pair.add_group(edit self, edit rng: random.Rng) -> Int {
  size = rng.below(150)
  slots = if rng.below(2) == 0 { rng.below(4) } else { rng.below(20) }
  container = @allocate(size)
  is_whole = rng.below(2) == 0
  for slot in 0..size {
    item = @allocate(slots)
    if is_whole or rng.below(3) > 0 { @set_link(container, slot, item) }
    if slots > 0 and rng.below(8) == 0 { @set_link(item, rng.below(slots), @any_object(edit rng)) }
  }

  container
}

// Any budget may be drawn, but few are large enough to do all the work at once.
fn random_options(edit rng: random.Rng) -> Options {
  first_wait = 1 + rng.below(2)
  Options {
    first_wait,
    longest_wait: first_wait + rng.below(3),
    min_size: 2 + rng.below(4),
    target_size: 2 + rng.below(4 << rng.below(8)),
    summary_budget: if rng.below(6) == 0 { none } else { rng.below(2 << rng.below(7)) },
  }
}

// Works in whichever way the options allow, until nothing has happened for longer than any wait.
fn Pair.finish(edit self, options: Options) {
  var quiet = 0
  for _ in 0..5000 {
    if (@budget else options.min_size) < options.min_size { @drain(options.min_size) }
    report = @collect()
    is_busy = report.has_work_left or report.clusters_dissolved + report.newly_summarized > 0
    quiet = if is_busy { 0 } else { quiet + 1 }
    if quiet > 2 * options.longest_wait { break }
  }

  expect quiet > 2 * options.longest_wait
}

fn Pair.drain(edit self, budget: Size) {
  var calls = 0
  while @summarize(budget).has_work_left {
    calls += 1
    expect calls < 5000
  }
}

// Builds a scene, and then mixes edits, collections and idle calls.
fn Pair.run_busy_scene(edit self, options: Options, steps: Size, edit rng: random.Rng) {
  scene = @allocate(4)
  @set_link(scene, 0, @add_grid(width: 12, size: 1 + rng.below(150)))
  @roots.push(scene)
  for _ in 0..steps {
    match rng.below(12) {
      0..=2 => _ = @summarize(rng.below(2 << rng.below(7)))
      3 => if @alive.has(scene) { @set_link(scene, 1 + rng.below(3), @add_group(edit rng)) }
      4 => if rng.below(4) == 0 { @drain(options.min_size + rng.below(20)) }
      else => @take_step(random_step(edit rng))
    }
  }
}

test "whatever is done while the work is half done, the right objects survive and then settle" (
  seed: Int,
) {
  var rng = random.new(seed)
  options = random_options(edit rng)
  var pair = Pair.new(options)
  pair.run_busy_scene(options, steps: 80, edit rng)
  pair.finish(options)
  pair.expect_to_settle()
}

// Only a container of over 64 times `min_size` keeps molecules that could be clusters themselves.
test "the same holds while long lists of small molecules are half summarized" {
  var rng = random.new(each(0..30))
  options = Options { ..random_options(edit rng), longest_wait: 8, min_size: 2, target_size: 256 }
  var pair = Pair.new(options)
  for _ in 0..40 {
    if pair.alive.size < 200 {
      list = pair.allocate(100)
      for slot in 0..100 { pair.set_link(list, slot, pair.add_chain(3, is_ring: false)) }
      pair.roots.push(list)
    }

    match rng.below(4) {
      0 => _ = pair.summarize(rng.below(150))
      1 => _ = pair.collect()
      else => pair.take_step(random_step(edit rng))
    }
  }

  pair.finish(options)
  pair.expect_to_settle()
}

fn Pair.add_any_scene(edit self, edit rng: random.Rng) {
  @tangle(1 + rng.below(40), edit rng)
  @roots.push(@add_grid(width: 12, size: 1 + rng.below(300)))
  for _ in 0..rng.below(4) { @roots.insert(rng.below(2), @add_group(edit rng)) }
}

test "a quiet scene ends up with as much in clusters as with no budget" {
  seed = each(List.filled_by(150, at => at) + [2145386495])
  var rng = random.new(seed), same_rng = random.new(seed)
  options = random_options(edit rng)
  _ = random_options(edit same_rng)
  var pair = Pair.new(options), unlimited = Pair.new(Options { ..options, summary_budget: none })
  pair.add_any_scene(edit rng)
  unlimited.add_any_scene(edit same_rng)
  pair.finish(options)
  unlimited.finish(options)

  // A cluster that grew in steps has its exits in another order, which can cost a side visit.
  (report, best) = (pair.collect(), unlimited.collect())
  expect report.visits <= best.visits + best.survivors / 20

  // With a wait of 1, the objects count as changed if the search finds them at once, but not later.
  if options.first_wait > 1 { expect report.clusters_accepted == best.clusters_accepted }
}

test "a ring saves most visits under a budget too, wherever its roots have been" (seed: Int) {
  var rng = random.new(seed)
  options = Options { longest_wait: 4, summary_budget: rng.below(30) }

  // So small a budget may split the ring, and the halves of a tiny one would save too little.
  size = 20 + rng.below(100)
  var pair = Pair.new(options)
  _ = pair.add_chain(size, is_ring: true)
  for _ in 0..1 + rng.below(6) {
    pair.roots = List.filled_by(1 + rng.below(2), _ => pair.any_object(edit rng))
    for _ in 0..rng.below(5) { _ = pair.collect() }
    _ = pair.summarize(rng.below(10))
  }

  pair.finish(options)
  expect 2 * pair.collect().visits_saved() > size
}

fn Pair.add_holder(edit self, items: [Int]) -> Int {
  object = @allocate(items.size)
  for slot, item in items { @set_link(object, slot, item) }
  object
}

// Its last object is the top, and leads to all the others.
type Container = list | list_of_lists | linked_list

fn Pair.add_container(edit self, kind: Container, size: Int) -> List<Int> {
  items = List.filled_by(size, _ => @allocate(0))
  var holders = List<Int>()
  match kind {
    :list => holders.push(@add_holder(items))
    :list_of_lists => {
      holders = items.chunks(2).map(two => @add_holder(two))
      holders.push(@add_holder(copy holders))
    }
    :linked_list => for item in items { holders.push(@add_holder([item] + holders.last_items(1))) }
  }

  items + holders
}

// Returns a changing window that holds the top, then the objects, and then labels for them, with
// some of those left out or in another order.
fn Pair.any_roots(edit self, objects: [Int], window: Int, edit rng: random.Rng) -> List<Int> {
  var kinds = [copy [window][..], copy objects, objects.map(object => @add_holder([object]))]
  for edit roots in kinds {
    match rng.below(6) {
      0 => roots.reverse()
      1 => rng.shuffle(edit roots)
      2 => roots.truncate(rng.below(roots.size))
      else => {}
    }
  }

  if rng.below(3) == 0 { rng.shuffle(edit kinds) }
  kinds[0] + kinds[1] + kinds[2]
}

// Collects from drawn roots for so many frames, and then leaves the container alone.
fn expect_to_be_summarized(kind: Container, options: Options, frames: Int, edit rng: random.Rng) {
  var pair = Pair.new(options)
  objects = pair.add_container(kind, size: options.min_size + rng.below(12))
  top = objects[objects.size - 1]
  window = pair.add_holder([top, top])
  pair.roots = pair.any_roots(objects, window, edit rng)
  if not pair.roots.has(window) { pair.roots.push_unique(top) }
  for _ in 0..frames {
    if pair.alive.has(window) { pair.set_link(window, 1, pair.allocate(0)) }
    _ = pair.collect()
  }

  pair.roots = [top]
  pair.finish(options)
  pair.expect_to_settle()
  if kind is :list { expect pair.collect().visits == 1 }
}

test "a quiet container and its items end up summarized, whatever the roots once were" {
  var rng = random.new(each(0..60))
  options = Options {
    longest_wait: 4,
    min_size: 2 + rng.below(5),
    target_size: 4 << rng.below(6),
    summary_budget: each(none, some(50)),
  }

  expect_to_be_summarized(each(Container.all), options, frames: 12, edit rng)
}

// The work takes up to some thirty frames, so this interrupts each stage of a search.
test "they do whenever the roots are dropped, under a budget too" {
  var rng = random.new(each(0..12))
  options = Options {
    longest_wait: 4,
    min_size: 3 + rng.below(2),
    summary_budget: 4 + rng.below(4),
  }

  expect_to_be_summarized(each(Container.all), options, frames: each(2..30), edit rng)
}

// Empties the collector and starts the rest again. Returns every handle that there has been.
fn Pair.clear(edit self, options: Options) -> List<Handle> {
  expect @heap.clear() == @alive.size and @heap.count() == 0
  handles = @objects.map(object => object.handle)
  self = Pair { ..Pair.new(options), heap: @heap }
  handles
}

// The number of each object's entry.
fn Pair.entries(self) -> List<Int?> { @alive.map(number => @heap.get(try @entry_of(number))) }

test "whatever came before, an emptied collector does just what a new one does" (seed: Int) {
  var rng = random.new(seed)
  options = random_options(edit rng)
  var pair = Pair.new(options), gone = List<Handle>()
  for _ in 0..3 {
    var new = Pair.new(options)
    steps = rng.below(60)
    var same_rng = copy rng
    pair.run_busy_scene(options, steps, edit rng)
    new.run_busy_scene(options, steps, edit same_rng)
    expect pair.reports == new.reports and pair.progress == new.progress
    expect pair.entries() == new.entries()
    expect not gone.any(handle => pair.heap.has(handle))
    gone.append(pair.clear(options))
  }
}

test "an emptied collector gets the plain version's answers" {
  var rng = random.new(each(0..10))
  options = each(eager, hasty, Options {})
  var pair = Pair.new(options)
  for _ in 0..4 {
    for _ in 0..rng.below(100) { pair.take_step(random_step(edit rng)) }
    _ = pair.clear(options)
  }
}

// The order of ids can decide a search under a budget, and a large table has its holes filled
// later.
test "after a large scene, an emptied collector reuses ids as a new one does" {
  var rng = random.new(each(0..20))
  options = Options { ..random_options(edit rng), summary_budget: 5 + rng.below(20) }
  var pair = Pair.new(options), new = Pair.new(options), same_rng = copy rng
  for _ in 0..100_000 { _ = pair.allocate(0) }
  _ = pair.clear(options)

  pair.run_busy_scene(options, steps: 150, edit rng)
  new.run_busy_scene(options, steps: 150, edit same_rng)
  expect pair.reports == new.reports and pair.entries() == new.entries()
  expect pair.ids() == new.ids()
}

// A refusal's text shows the id.
fn Pair.ids(self) -> List<Text> {
  @objects.map(object => "{clustermark.Refusal.freed(object.handle)}")
}
