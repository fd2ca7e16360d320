// A plain version of the collector's choices: what it visits, in what order, and which clusters it
// makes. It shares no code with core/, and model/pair.tests expects the same reports and entries of
// both.

import clustermark { Options, Report }

data Object {
  links: List<Int?>,
  wait: Int,
  // The first collection that counts toward its wait.
  waiting_since: Int,
  strikes: Int = 0,
  cluster: Int? = none,
  // Whether it has been visited from the side since it joined its cluster.
  was_walked: Bool = false,
  // Whether there has been a search since its wait ended.
  was_tried: Bool = false,
}

data Cluster {
  members: List<Int>,
  summarized_at: Int,
  exits: List<Int> = [],
  // The exits that come eight or more to one neighbor's middle. A trace follows these later.
  border_exits: List<Int> = [],
  is_dissolved: Bool = false,
}

// An object is known by its number, which is never reused.
pub type PlainCollector {
  options: Options,
  objects: List<Object> = [],
  alive: List<Int> = [],
  clusters: List<Cluster> = [],
  in_use: List<Int> = [],
  vacant: List<Int> = [],
  now: Int = 0,
  unsearched: Int = 0,
  last_search: Int = 0,
  last_roots: List<Int> = [],
  // The collection since which each root has been listed, with the earliest first.
  arrivals: List<(Int, Int)> = [],
  // The objects that have become stable since the last search need a root to be as old as these.
  lasting_since: List<Int> = [],
  first_new_object: Int = 0,
  last_change: Int = 0,
}

pub fn PlainCollector.new(options: Options) -> PlainCollector { PlainCollector { options } }

pub fn PlainCollector.allocate(edit self, slots: Size) {
  @alive.push(@objects.size)
  links = List<Int?>.filled(slots, none)
  @objects.push(Object { links, wait: @options.first_wait, waiting_since: @now + 1 })
}

pub fn PlainCollector.set_link(edit self, source: Int, slot: Int, target: Int?) {
  if @objects[source].links[slot] == target { return }
  @objects[source].links[slot] = target
  if source < @first_new_object { @last_change = @now + 1 }
  if @objects[source].cluster is some(id) {
    @clusters[id].is_dissolved = true
  } else {
    @objects[source].wait = @full_wait(source)
    @objects[source].waiting_since = @now + 1
  }
}

pub fn PlainCollector.entry_of(self, object: Int) -> Int? {
  id = try @objects[object].cluster
  if @clusters[id].is_dissolved { none } else { @clusters[id].members[0] }
}

fn PlainCollector.full_wait(self, object: Int) -> Int {
  min(@options.first_wait << @objects[object].strikes, @options.longest_wait)
}

fn PlainCollector.targets(self, object: Int) -> List<Int> {
  @objects[object].links.filter_map(link => link)
}

fn PlainCollector.is_ready(self, object: Int) -> Bool {
  @objects[object].cluster is none and @objects[object].wait == 0
}

pub fn PlainCollector.collect(edit self, roots: [Int]) -> Report {
  @now += 1
  if roots != @last_roots { @last_change = @now }
  @last_roots = roots
  @arrivals.retain(((root, _)) => roots.has(root))
  for root in roots {
    if not @arrivals.any(arrival => arrival.0 == root) { @arrivals.push((root, @now)) }
  }

  @first_new_object = @objects.size
  (objects_before, clusters_before) = (@alive.size, @in_use.size)
  for id in @in_use.filter(id => @clusters[id].is_dissolved) { @release(id) }
  walk = @trace(roots)

  for id in copy @in_use {
    if not walk.accepted.has(id) {
      @release(id)
    } else if @has_poor_entry(id, walk) and @clusters[id].summarized_at < @last_change {
      @clusters[id].is_dissolved = true
    }
  }

  clusters_dissolved = clusters_before - @in_use.size
  @alive = @alive.filter(object => walk.seen.has(object) or @objects[object].cluster is not none)
  newly_summarized = if @count_waits_down() { @summarize() } else { 0 }
  Report {
    survivors: @alive.size,
    freed: objects_before - @alive.size,
    visits: walk.visited.size + walk.accepted.size,
    clusters_accepted: walk.accepted.size,
    clusters_dissolved,
    newly_summarized,
    has_work_left: @alive.any(object => @is_ready(object) and not @objects[object].was_tried),
  }
}

fn PlainCollector.has_poor_entry(self, id: Int, walk: Walk) -> Bool {
  side_visits = walk.visited.count(object => @objects[object].cluster == id)
  size = @clusters[id].members.size
  saved = size - side_visits - 1
  (side_visits > 0 and saved <= size / 2) or side_visits >= max(@options.min_size, size / 8 + 1)
}

fn PlainCollector.release(edit self, id: Int) {
  has_lasted = @now - @clusters[id].summarized_at >= @options.longest_wait
  for member in copy @clusters[id].members {
    @objects[member].cluster = none
    @objects[member].was_walked = false
    @objects[member].strikes = if has_lasted { 1 } else { min(@objects[member].strikes + 1, 16) }
    @objects[member].wait = @full_wait(member)
    @objects[member].waiting_since = @now
  }

  @in_use.retain(other => other != id)
  @vacant.push(id)
}

data Walk {
  seen: Set<Int> = Set(),
  visited: List<Int> = [],
  accepted: List<Int> = [],
  from_side: List<Int> = [],
}

// Always does the first kind of work that there is: objects, exits, borders, and then members.
fn PlainCollector.trace(edit self, roots: [Int]) -> Walk {
  var walk = Walk {}, objects = 0, exits = 0, borders = 0, members = 0
  @reach(edit walk, roots)
  loop {
    if objects < walk.visited.size {
      @reach(edit walk, @targets(walk.visited[objects]))
      objects += 1
    } else if exits < walk.accepted.size {
      @reach(edit walk, @clusters[walk.accepted[exits]].exits)
      exits += 1
    } else if borders < walk.accepted.size {
      @reach(edit walk, @clusters[walk.accepted[borders]].border_exits)
      borders += 1
    } else if members < walk.from_side.size {
      preferred = walk.from_side[members..].find_where(member => @objects[member].was_walked)
      walk.from_side.swap(members, members + (preferred else 0))
      member = walk.from_side[members]
      members += 1
      if walk.accepted.any(id => @objects[member].cluster == id) { continue }
      walk.visited.push(member)
      @objects[member].was_walked = true
    } else {
      return walk
    }
  }
}

fn PlainCollector.reach(self, edit walk: Walk, targets: [Int]) {
  for target in targets {
    if not walk.seen.add(target) { continue }
    match @objects[target].cluster {
      none => walk.visited.push(target)
      some(id) if @clusters[id].members[0] == target => walk.accepted.push(id)
      some(_) => walk.from_side.push(target)
    }
  }
}

// Returns whether it's time to search for clusters.
fn PlainCollector.count_waits_down(edit self) -> Bool {
  for number in @alive {
    edit object = @objects[number]
    if object.cluster is not none or object.wait == 0 { continue }
    object.wait -= 1
    if object.wait > 0 { continue }
    object.was_tried = false
    @unsearched += 1
    @lasting_since.push(object.waiting_since - if object.strikes > 0 { 2 } else { 0 })
  }

  stable = @alive.count(object => @is_ready(object))
  is_due = stable <= 4096 or @unsearched >= stable / 8 or @now - @last_search >= 32
  if @unsearched == 0 or not is_due { return false }
  @unsearched = 0
  @last_search = @now
  true
}

// A search for entries.
data Search {
  // Whether it goes in from the side even where no trace has.
  is_thorough: Bool = false,
  seen: Set<Int> = Set(),
  claimed: Set<Int> = Set(),
  // The objects whose groups were too small, with each group's top last.
  strays: List<Int> = [],
  // Changed objects are put off. Those that link to one with no strikes are taken up first.
  holders: List<Int> = [],
  other_changed: List<Int> = [],
}

fn PlainCollector.has_changed(self, object: Int) -> Bool { @objects[object].waiting_since == @now }

// Returns the targets that haven't been seen, and aren't put off.
fn PlainCollector.come_to(self, edit search: Search, targets: [Int]) -> List<Int> {
  var found = List<Int>()
  for target in targets {
    if not search.seen.add(target) { continue }
    if not @has_changed(target) {
      found.push(target)
    } else if @targets(target).any(held => @has_changed(held) and @objects[held].strikes == 0) {
      search.holders.push(target)
    } else {
      search.other_changed.push(target)
    }
  }

  found
}

// Follows one way to its end, in a trace's order, and tries each object as an entry.
fn PlainCollector.follow(edit self, edit search: Search, take objects: List<Int>) {
  var exits = List<Int>(), borders = List<Int>(), members = List<Int>()
  loop {
    if not objects.is_empty() {
      object = objects.remove(0)
      @try_entry(edit search, object)
      match @objects[object].cluster {
        none => objects.append(@come_to(edit search, @targets(object)))
        some(id) if @clusters[id].members[0] == object => exits.push(id)
        some(_) => members.push(object)
      }
    } else if not exits.is_empty() {
      borders.push(exits[0])
      objects = @come_to(edit search, @clusters[exits.remove(0)].exits)
    } else if not borders.is_empty() {
      objects = @come_to(edit search, @clusters[borders.remove(0)].border_exits)
    } else if not members.is_empty() {
      member = members.remove(0)
      entry = @clusters[@middle_of(member) else panic("it's a member")].members[0]
      if (search.is_thorough or @objects[member].was_walked) and not search.seen.has(entry) {
        objects = @come_to(edit search, @targets(member))
      }
    } else {
      return
    }
  }
}

fn PlainCollector.follow_changed(edit self, edit search: Search) {
  loop {
    edit changed = if search.holders.is_empty() { search.other_changed } else { search.holders }
    if changed.is_empty() { return }
    object = changed.remove(0)
    @follow(edit search, [object])
  }
}

fn PlainCollector.summarize(edit self) -> Int {
  for object in @alive { @objects[object].was_tried = true }

  first_new = @in_use.size
  since = @lasting_since.take().min() else panic("something has become stable")
  recent = @arrivals
    .filter(((_, arrived)) => arrived > since and arrived > @arrivals[0].1)
    .map(((root, _)) => root)

  var forward = Search { is_thorough: @now - since > @options.longest_wait }, backward = Search {}
  for root in @last_roots.filter(root => not recent.has(root)) {
    @follow(edit forward, @come_to(edit forward, [root]))
  }

  steady_strays = forward.strays.take()
  @follow_changed(edit forward)
  for root in recent {
    @follow(edit forward, @come_to(edit forward, [root]))
    @follow_changed(edit forward)
  }

  strays = steady_strays.reversed() + forward.strays.reversed()
  for seed in strays { @try_entry(edit backward, seed) }
  joined = @finish_clusters(first_new)

  // What's still loose is tried once more, and now a group that's too small keeps nothing.
  first_late = @in_use.size
  for seed in strays {
    var alone = Search {}
    @try_entry(edit alone, seed)
  }

  joined + @finish_clusters(first_late)
}

// Returns how many objects the new clusters have, and any cluster has taken in.
fn PlainCollector.finish_clusters(edit self, first_new: Int) -> Int {
  var joined = 0
  for id in copy @in_use[first_new..] {
    @record_exits(id, copy @clusters[id].exits)
    joined += @clusters[id].members.size
  }

  for id in copy @in_use {
    cluster = @clusters[id]
    ready = (cluster.exits + cluster.border_exits).count(exit => @is_ready(exit))
    if not cluster.is_dissolved and ready * 64 >= cluster.members.size { joined += @adopt(id) }
  }

  joined
}

fn PlainCollector.try_entry(edit self, edit search: Search, seed: Int) {
  if not @is_ready(seed) or not search.claimed.add(seed) { return }
  for part in @parts(seed, edit search.claimed) {
    if part.size < @options.min_size {
      search.strays.extend(part.reversed())
      continue
    }

    // Its exits are sorted out once all its neighbors are known.
    id = @vacant.pop() else @clusters.size
    exits = part.flat_map(member => @targets(member)).filter(target => not part.has(target))
    cluster = Cluster { members: part, exits, summarized_at: @now }
    if id == @clusters.size { @clusters.push(cluster) } else { @clusters[id] = cluster }
    @in_use.push(id)
    for member in part { @objects[member].cluster = id }
  }
}

data Node { object: Int, parent: Int, children: List<Int> = [], size: Int = 1, is_top: Bool }

// Grows a breadth-first tree from the seed, and cuts it up.
fn PlainCollector.parts(self, seed: Int, edit claimed: Set<Int>) -> List<List<Int>> {
  var nodes: List<Node> = [Node { object: seed, parent: 0, is_top: true }], next = 0
  while next < nodes.size {
    for target in @targets(nodes[next].object) {
      if not @is_ready(target) or not claimed.add(target) { continue }
      nodes[next].children.push(nodes.size)
      nodes.push(Node { object: target, parent: next, is_top: false })
    }

    next += 1
  }

  for at in reverse 0..nodes.size {
    children = copy nodes[at].children
    is_too_large = 1 + children.sum(child => nodes[child].size) > @options.target_size
    for child in children {
      nodes[child].is_top =
        is_too_large and nodes[child].size >= @smallest_branch(nodes[child].object)
      if not nodes[child].is_top { nodes[at].size += nodes[child].size }
    }
  }

  var parts = List<List<Int>>(), part_of = List<Int>()
  for node in nodes {
    part = if node.is_top { parts.size } else { part_of[node.parent] }
    if node.is_top { parts.push([]) }
    parts[part].push(node.object)
    part_of.push(part)
  }

  parts
}

fn PlainCollector.smallest_branch(self, top: Int) -> Int {
  is_restless = @objects[top].strikes > 1 and @full_wait(top) == @options.longest_wait
  max(@options.min_size, if is_restless { 0 } else { @options.target_size / 64 })
}

fn PlainCollector.adopt(edit self, id: Int) -> Int {
  size_before = @clusters[id].members.size
  var pending = @clusters[id].exits + @clusters[id].border_exits, others = List<Int>()
  while pending.pop() is some(target) {
    if @is_ready(target) {
      @objects[target].cluster = id
      @clusters[id].members.push(target)
      pending.extend(@targets(target))
    } else {
      others.push(target)
    }
  }

  @record_exits(id, others)
  @clusters[id].members.size - size_before
}

fn PlainCollector.record_exits(edit self, id: Int, targets: [Int]) {
  var exits = Set.of(targets.filter(target => @objects[target].cluster != id)).keys()
  if exits.size >= 8 { exits.sort_by(exit => @middle_of(exit) else Int.max_value()) }

  var direct = List<Int>(), border_exits = List<Int>()
  for run in exits.chunks_by(exit => @middle_of(exit)) {
    is_border = @middle_of(run[0]) is not none and run.size >= 8
    if is_border { border_exits.extend(run) } else { direct.extend(run) }
  }

  @clusters[id].exits = direct
  @clusters[id].border_exits = border_exits
  @clusters[id].summarized_at = @now
}

// Returns the cluster that the object is a member of, unless it's the entry.
fn PlainCollector.middle_of(self, object: Int) -> Int? {
  id = try @objects[object].cluster
  if @clusters[id].members[0] == object { none } else { id }
}
