// What the collector notes about each object.

// A cluster's position in the table of clusters.
pub type ClusterId = u32

// The cluster of a loose object, which is one that no summary covers.
pub const no_cluster: ClusterId = 0xffff_ffff

// A trace reads one of these for each link that it follows, so it's kept to eight bytes.
pub data Header {
  cluster: ClusterId = no_cluster,
  // How many more collections a loose object has to survive unchanged before it counts as stable.
  wait: u16,
  // Each phase that sets marks has them cleared again, so they're all false between collections.
  is_marked: Bool = false,
}

pub fn Header.is_loose(self) -> Bool { @cluster == no_cluster }

// Whether the object may be put in a cluster.
pub fn Header.is_ready(self) -> Bool { @is_loose() and @wait == 0 }
