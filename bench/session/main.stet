// Times a molecule viewer's whole session, from loading a scene of four million objects to closing
// it. The argument is how many sessions to run. What it prints is the same in every run, and the
// times go to the log.

import clustermark { Collector, Handle, Report }
import random

data Position { x: F32, y: F32, z: F32 }
type Part = group | atom(Position) | bond | highlight

const protein_count = 400
const residues_per_protein = 250
const atoms_per_residue = 10
const atoms_per_protein = residues_per_protein * atoms_per_residue
const water_count = 200_000
const crystal_side = 100
const frames = 2000
const atoms_per_frame = 1000

// The slots of an atom in a protein or a water. Only a protein's atoms have the third.
const previous_bond = 0
const next_bond = 1
const own_residue = 2

type Viewer {
  parts: Collector<Part>,
  scene: Handle,
  // Every atom: first each protein's, then the waters', and then the crystal's.
  atoms: List<Handle> = [],
  rng: random.Rng,
}

const first_water_atom = protein_count * atoms_per_protein
const first_crystal_atom = first_water_atom + 3 * water_count

fn Viewer.add_atom(edit self, number: Int, slots: Size) -> Handle {
  @parts.allocate(:atom(Position { x: F32(number), y: 0.0, z: 0.0 }), slots)
}

fn Viewer.add_bond(edit self, first: Handle, second: Handle) {
  bond = @parts.allocate(:bond, slots: 2)
  @parts.set_link(bond, 0, first)
  @parts.set_link(bond, 1, second)
  @parts.set_link(first, next_bond, bond)
  @parts.set_link(second, previous_bond, bond)
}

// Puts a new protein in one of the scene's slots, in place of any that was there.
fn Viewer.load_protein(edit self, number: Int) {
  protein = @parts.allocate(:group, slots: residues_per_protein)
  for residue_slot in 0..residues_per_protein {
    residue = @parts.allocate(:group, slots: atoms_per_residue + 1)
    @parts.set_link(protein, residue_slot, residue)
    @parts.set_link(residue, atoms_per_residue, protein)
    for slot in 0..atoms_per_residue {
      at = number * atoms_per_protein + residue_slot * atoms_per_residue + slot
      atom = @add_atom(at, slots: 3)
      if at == @atoms.size { @atoms.push(atom) } else { @atoms[at] = atom }
      @parts.set_link(residue, slot, atom)
      @parts.set_link(atom, own_residue, residue)
      if residue_slot > 0 or slot > 0 { @add_bond(@atoms[at - 1], atom) }
    }
  }

  @parts.set_link(@scene, number, protein)
}

// The list links to each water's oxygen, which is the middle atom.
fn Viewer.load_waters(edit self) {
  list = @parts.allocate(:group, slots: water_count)
  for slot in 0..water_count {
    first = @atoms.size
    for at in first..first + 3 { @atoms.push(@add_atom(at, slots: 2)) }
    @add_bond(@atoms[first], @atoms[first + 1])
    @add_bond(@atoms[first + 1], @atoms[first + 2])
    @parts.set_link(list, slot, @atoms[first + 1])
  }

  @parts.set_link(@scene, protein_count, list)
}

fn Viewer.load_crystal(edit self) {
  for z in 0..crystal_side {
    for y in 0..crystal_side {
      for x in 0..crystal_side {
        atom = @add_atom(@atoms.size, slots: 6)
        if x > 0 { @join_neighbor(atom, axis: 0, stride: 1) }
        if y > 0 { @join_neighbor(atom, axis: 1, stride: crystal_side) }
        if z > 0 {
          @join_neighbor(atom, axis: 2, stride: crystal_side * crystal_side)
        }

        @atoms.push(atom)
      }
    }
  }

  @parts.set_link(@scene, protein_count + 1, @atoms[first_crystal_atom])
}

fn Viewer.join_neighbor(edit self, atom: Handle, axis: Int, stride: Int) {
  neighbor = @atoms[@atoms.size - stride]
  @parts.set_link(atom, 2 * axis, neighbor)
  @parts.set_link(neighbor, 2 * axis + 1, atom)
}

fn Viewer.load(seed: Int) -> Viewer {
  var parts = Collector<Part>.new()
  scene = parts.allocate(:group, slots: protein_count + 2)
  var viewer = Viewer { parts, scene, rng: random.new(seed) }
  for number in 0..protein_count { viewer.load_protein(number) }
  viewer.load_waters()
  viewer.load_crystal()
  viewer
}

fn Viewer.any_atom(edit self) -> Handle { @atoms[@rng.below(@atoms.size)] }

fn Viewer.move_atoms(edit self) {
  for _ in 0..atoms_per_frame {
    if edit @parts.get(@any_atom()) is some(:atom(position)) { position.y += 1.0 }
  }
}

fn Viewer.select_atoms(edit self) -> Handle {
  selection = @parts.allocate(:group, slots: atoms_per_frame)
  for slot in 0..atoms_per_frame {
    highlight = @parts.allocate(:highlight, slots: 1)
    @parts.set_link(highlight, 0, @any_atom())
    @parts.set_link(selection, slot, highlight)
  }

  selection
}

// Breaks the bond that follows an atom, or makes it if it's broken.
fn Viewer.toggle_bond(edit self, at: Int) {
  (first, second) = (@atoms[at], @atoms[at + 1])
  if @parts.link(first, next_bond) is none {
    @add_bond(first, second)
  } else {
    @parts.set_link(first, next_bond, none)
    @parts.set_link(second, previous_bond, none)
  }
}

// Neither change loses an atom, so every handle in the list stays good.
fn Viewer.relink_water_and_crystal(edit self) {
  water = first_water_atom + 3 * @rng.below(water_count)
  @parts.set_link(@atoms[water], previous_bond, @atoms[water + 2])
  atom = @atoms[first_crystal_atom + @rng.below(crystal_side.pow(3))]
  @parts.set_link(atom, 0, if @parts.link(atom, 0) is none { atom } else { none })
}

// The sums of a session's reports.
data Totals { survivors: Int = 0, freed: Int = 0, visits: Int = 0, newly_summarized: Int = 0 }

fn Totals.add(edit self, report: Report) {
  @survivors += report.survivors
  @freed += report.freed
  @visits += report.visits
  @newly_summarized += report.newly_summarized
}

fn run_session(seed: Int) -> Totals {
  start = Clock.monotonic()
  var viewer = Viewer.load(seed), totals = Totals {}, last_broken = 0
  loading = Clock.monotonic() - start

  var collecting = 0s, longest = 0s
  for frame in 1..=frames {
    viewer.move_atoms()
    if frame % 20 == 10 {
      protein = viewer.rng.below(protein_count)
      last_broken = protein * atoms_per_protein + viewer.rng.below(atoms_per_protein - 1)
    }

    if frame % 10 == 0 { viewer.toggle_bond(last_broken) }
    if frame % 100 == 0 { viewer.load_protein(viewer.rng.below(protein_count)) }
    if frame % 500 == 0 { viewer.relink_water_and_crystal() }
    roots = [viewer.scene, viewer.select_atoms()]

    before = Clock.monotonic()
    totals.add(viewer.parts.collect(roots))
    elapsed = Clock.monotonic() - before
    collecting += elapsed
    longest = max(longest, elapsed)
  }

  before_closing = Clock.monotonic()
  totals.add(viewer.parts.collect([viewer.any_atom()]))
  end = Clock.monotonic()
  Log.line(
    "{(end - start).ms()} ms: loading {loading.ms()}, collecting {collecting.ms()} (longest {longest.ms()}), closing {(end - before_closing).ms()}"
  )
  totals
}

fn main() {
  sessions = if Env.args() is [count] { count.to_int() else panic("give a number") } else { 10 }
  for seed in 0..sessions { Console.print("{run_session(seed)}") }
}
