import vectors { vec3 }

fn at(x: F64) -> Vector { vec3(x, 0.0, 0.0) }

test "stations are paired by id, and not by their place in the file" {
  source: Stations = Map.of_pairs([("A", at(1.0)), ("old", at(2.0)), ("B", at(3.0))])
  target: Stations =
    Map.of_pairs([("B", at(4.0)), ("new", at(5.0)), ("a", at(6.0)), ("A", at(7.0))])
  expect match_by_id(source, target) == Matching {
    pairs: [
      Pair { id: "A", source: at(1.0), target: at(7.0) },
      Pair { id: "B", source: at(3.0), target: at(4.0) },
    ],
    only_in_source: ["old"],
    only_in_target: ["new", "a"],
  }
}

test "with an empty file, every id of the other is unmatched" {
  expect match_by_id(Stations(), Map.of_pairs([("A", at(1.0))]))
    == Matching { pairs: [], only_in_source: [], only_in_target: ["A"] }
}
