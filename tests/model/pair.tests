// Runs the collector beside an ordinary trace and a plain version, which share no code with it. The
// tests in this folder make their calls through a Pair, which compares the answers after each.

import clustermark { Collector, Handle, Options, Progress, Report }
import random
import ../plain { PlainCollector }

// An object's value is its number, which is never reused.
pub data PlainObject {
  handle: Handle,
  links: List<Int?>,
  // The collections since it was allocated, or its links last changed.
  quiet_for: Int = 0,
}

pub data Pair {
  heap: Collector<Int>,
  plain: PlainCollector,
  first_wait: Int,
  min_size: Int,
  budget: Size?,
  // A budget doesn't say which objects go first, so the plain version only speaks for a collector
  // that has none and has made no idle call.
  is_plain: Bool,
  objects: List<PlainObject> = [],
  alive: List<Int> = [],
  roots: List<Int> = [],
  // What each collection and idle call has returned.
  reports: List<Report> = [],
  progress: List<Progress> = [],
}

pub fn Pair.new(options: Options) -> Pair {
  budget = options.summary_budget
  Pair {
    heap: Collector.new(options),
    plain: PlainCollector.new(options),
    first_wait: options.first_wait,
    min_size: options.min_size,
    budget,
    is_plain: budget is none,
  }
}

fn ordinary_trace(objects: [PlainObject], roots: [Int]) -> List<Bool> {
  var is_reached = List.filled(objects.size, false), pending = copy roots
  while pending.pop() is some(number) {
    if is_reached[number] { continue }
    is_reached[number] = true
    pending.extend(objects[number].links.filter_map(link => link))
  }

  is_reached
}

pub fn Pair.allocate(edit self, slots: Size) -> Int {
  number = @objects.size
  handle = @heap.allocate(number, slots)
  @objects.push(PlainObject { handle, links: List<Int?>.filled(slots, none) })
  @plain.allocate(slots)
  @alive.push(number)
  number
}

pub fn Pair.set_link(edit self, source: Int, slot: Int, target: Int?) {
  @heap.set_link(@objects[source].handle, slot, target.map(number => @objects[number].handle))
  @plain.set_link(source, slot, target)
  if replace(edit @objects[source].links[slot], target) != target { @objects[source].quiet_for = 0 }
}

// Collects in both, and compares every object that there has ever been.
pub fn Pair.collect(edit self) -> Report {
  is_reached = ordinary_trace(@objects, @roots)
  entries = @alive.map(number => (number, @heap.entry_of(@objects[number].handle)))
  report = @heap.collect(@roots.map(number => @objects[number].handle))
  if @is_plain { expect report == @plain.collect(@roots) }
  count_before = @alive.size
  @alive.retain(number => is_reached[number])
  for number in @alive { @objects[number].quiet_for += 1 }
  expect report.survivors == @alive.size and @heap.count() == @alive.size
  expect report.freed == count_before - @alive.size

  // A cluster is accepted if its entry survives. All that's outside those takes a visit each.
  var accepted = Set<Handle>(), outside = 0
  for (number, entry) in entries {
    if entry is some(handle) and @heap.has(handle) {
      accepted.add(handle)
    } else if is_reached[number] {
      outside += 1
    }
  }

  expect report.clusters_accepted == accepted.size
  expect outside + accepted.size <= report.visits <= report.survivors

  joined = entries.count(((number, entry)) => {
    entry is none and is_reached[number] and @entry_of(number) is not none
  })

  expect joined <= report.newly_summarized <= (@budget else report.survivors)
  @expect_objects(is_reached, report.has_work_left)
  @reports.push(report)
  report
}

fn Pair.expect_objects(self, exists: [Bool], has_work_left: Bool) {
  if has_work_left { expect @alive.any(number => @entry_of(number) is none) }
  for number, object in @objects {
    expect @heap.get(object.handle) == if exists[number] { some(number) } else { none }
    if not exists[number] { continue }
    if @is_plain {
      expect @heap.entry_of(object.handle) == @plain.entry_of(number).map(at => @objects[at].handle)
    }

    for slot, link in object.links {
      expect @heap.link(object.handle, slot) == link.map(target => @objects[target].handle)
    }
  }
}

// Makes an idle call, which may only put objects in clusters if they're old enough and unchanged.
pub fn Pair.summarize(edit self, budget: Size) -> Progress {
  before = @alive.map(number => @entry_of(number))
  progress = @heap.summarize(budget)
  @is_plain = false

  var exists = List.filled(@objects.size, false), joined = 0
  for at, number in @alive {
    exists[number] = true
    if @entry_of(number) == before[at] { continue }
    expect before[at] is none and @objects[number].quiet_for >= @first_wait
    joined += 1
  }

  expect joined == progress.summarized and joined <= budget
  @expect_objects(exists, progress.has_work_left)
  @progress.push(progress)
  progress
}

pub fn Pair.entry_of(self, number: Int) -> Handle? { @heap.entry_of(@objects[number].handle) }

pub fn Pair.any_object(self, edit rng: random.Rng) -> Int { @alive[rng.below(@alive.size)] }

// Works in whichever way the options allow, until nothing has happened for longer than any wait.
pub fn Pair.finish(edit self, options: Options) {
  var quiet = 0
  for _ in 0..5000 {
    if (@budget else options.min_size) < options.min_size { @drain(options.min_size) }
    report = @collect()
    is_busy = report.has_work_left or report.clusters_dissolved + report.newly_summarized > 0
    quiet = if is_busy { 0 } else { quiet + 1 }
    if quiet > 2 * options.longest_wait { break }
  }

  expect quiet > 2 * options.longest_wait
}

pub fn Pair.drain(edit self, budget: Size) {
  var calls = 0
  while @summarize(budget).has_work_left {
    calls += 1
    expect calls < 5000
  }
}

pub fn Pair.expect_to_settle(edit self) {
  for _ in 0..30 { _ = @collect() }
  settled = @collect()
  expect settled.clusters_dissolved == 0 and settled.newly_summarized == 0
  for _ in 0..10 { expect @collect() == settled }
  @expect_no_strays_left()
  @expect_no_groups_left()
}

// A settled scene has no cluster that links to a loose object for every 64 of its members. This
// goes by the links and entry_of alone, so a slip that the plain version shares can't hide it.
fn Pair.expect_no_strays_left(self) {
  var sizes = Map<Handle, Int>(), strays = Map<Handle, Set<Int>>()
  for number in @alive {
    entry = @entry_of(number) else continue
    sizes.increment(entry)
    for target in @objects[number].links.filter_map(link => link) {
      if @entry_of(target) is none { strays.get_or_insert(entry, Set()).add(target) }
    }
  }

  for entry, size in sizes { expect 64 * (strays.get(entry)?.size else 0) < size }
}

// Nor has it a loose object that leads to enough others for a cluster.
fn Pair.expect_no_groups_left(self) {
  for top in @alive.filter(number => @entry_of(number) is none) {
    var group = Set<Int>(), pending: List<Int> = [top]
    while pending.pop() is some(number) {
      if @entry_of(number) is not none or not group.add(number) { continue }
      pending.extend(@objects[number].links.filter_map(link => link))
    }

    expect group.size < @min_size
  }
}
