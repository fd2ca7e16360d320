// What the collector notes about each object.

// A trace reads one of these for each link that it follows, so it's kept small.
pub data Header { is_marked: Bool = false }
