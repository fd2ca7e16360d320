// What one collection did.

pub data Report {
  // An ordinary trace would have visited each of these once.
  survivors: Size,
  freed: Size,
  visits: Size,
}
