// What the collector notes about each object.

import ./backoff { Strikes }
import ./options { Options }

// A cluster's position in the table of clusters.
pub type ClusterId = u32

// The cluster of a loose object, which is one that no summary covers.
pub const no_cluster: ClusterId = 0xffff_ffff

// A trace reads one of these for each link that it follows, so it's kept to eight bytes.
pub data Header {
  cluster: ClusterId = no_cluster,
  // How many more collections a loose object has to survive unchanged before it counts as stable.
  wait: u16,
  strikes: Strikes = 0,
  // Each phase that sets marks has them cleared again, so they're all false between collections.
  is_marked: Bool = false,
}

pub fn Header.new(options: Options) -> Header { Header { wait: u16(backoff.wait_for(options, 0)) } }

pub fn Header.restart_wait(edit self, options: Options) {
  @wait = u16(backoff.wait_for(options, @strikes))
}

pub fn Header.join_cluster(edit self, cluster: ClusterId) {
  @cluster = cluster
  @is_marked = false
}

// Makes a member loose, as its cluster is dissolved at the given age.
pub fn Header.leave_cluster(edit self, options: Options, age: Int) {
  claim @is_loose() and not @is_ready() and @is_marked == old @is_marked
  claim @wait == backoff.wait_for(options, @strikes)
  claim @strikes == backoff.strikes_after_dissolving(options, old @strikes, age)

  @cluster = no_cluster
  @strikes = backoff.strikes_after_dissolving(options, @strikes, age)
  @restart_wait(options)
}

pub fn Header.is_loose(self) -> Bool { @cluster == no_cluster }

// Whether the object may be put in a cluster.
pub fn Header.is_ready(self) -> Bool { @is_loose() and @wait == 0 }
