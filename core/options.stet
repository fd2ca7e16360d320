// The settings that decide what is summarized, and when. None of them changes what survives.

// A number of collections.
pub type Wait = Int where 1 <= it <= 0xffff

// A number of objects. A cluster of one would save nothing.
pub type ClusterSize = Int where it >= 2

pub data Options {
  // How many collections an object has to survive with its links unchanged to count as stable.
  first_wait: Wait = 2,
  // An object's wait doubles each time that its cluster is dissolved, up to this. A summary that
  // stands for this long starts the doubling over.
  longest_wait: Wait = 64,
  // Smaller groups aren't worth a summary.
  min_size: ClusterSize = 4,
  // A larger group is cut into several clusters, so that one write dissolves less. A container with
  // many small items is still kept whole.
  target_size: ClusterSize = 4096,
  // The most objects that one collection may put in clusters, which limits its searching too. Later
  // collections carry on with the rest. With none, there's no limit.
  summary_budget: Size? = none,
} where first_wait <= longest_wait
