// What the collector's calls say they did.

// What one collection did.
pub data Report {
  // An ordinary trace would have visited each of these once.
  survivors: Size,
  freed: Size,
  // One for each object that was traced by itself, and one for each cluster that was accepted.
  visits: Size,
  clusters_accepted: Size,
  // Those that this collection broke up, for a write, or for an entry that's unreachable or poor.
  clusters_dissolved: Size,
  // The objects that this collection put in clusters, for later ones to skip.
  newly_summarized: Size,
  // Whether some stable object has yet to be tried for a cluster.
  has_work_left: Bool,
}

pub fn Report.visits_saved(self) -> Int { @survivors - @visits }

Report is Shown {
  fn text(self) -> Text {
    kept = "kept {@survivors.with_commas()} and freed {@freed.with_commas()}"
    "{kept} in {@visits.with_noun("visit", "visits")}, saving {@visits_saved().with_commas()}"
  }
}

// What one idle call did.
pub data Progress {
  // The objects that it put in clusters. No report counts them.
  summarized: Size,
  // Whether some stable object has yet to be tried for a cluster.
  has_work_left: Bool,
}
