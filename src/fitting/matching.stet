// Pairs the stations of two files by their ids.
pub module

import ../datum/stations { Stations, Vector }

// A station that's known in both datums.
pub data Pair { id: Text, source: Vector, target: Vector }

// Each list is in the order of its file, and `pairs` in that of the source.
pub data Matching { pairs: List<Pair>, only_in_source: List<Text>, only_in_target: List<Text> }

pub fn match_by_id(source: Stations, target: Stations) -> Matching {
  // The pairs are the ids that both files have, once each, with those files' coordinates.
  claim result.pairs.map(pair => pair.id) == source.keys().filter(id => target.has(id))
  claim result.pairs.all_distinct(pair => pair.id)
  claim every pair in result.pairs {
    identical(source.get(pair.id), some(pair.source))
      and identical(target.get(pair.id), some(pair.target))
  }

  // Every other id is listed, on its own side.
  claim every id: Text {
    result.only_in_source.has(id) == (source.has(id) and not target.has(id))
  }

  claim every id: Text {
    result.only_in_target.has(id) == (target.has(id) and not source.has(id))
  }

  shared_ids = source.keys().filter(id => target.has(id))
  Matching {
    pairs: shared_ids.map(id => Pair { id, source: source[id], target: target[id] }),
    only_in_source: source.keys().filter(id => not target.has(id)),
    only_in_target: target.keys().filter(id => not source.has(id)),
  }
}
