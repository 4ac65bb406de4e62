test "versions are ordered by their numbers" {
  versions: List<Text> = ["house", "house:1.9", "house:1.10", "house:9", "house:10", "house_b:1"]
  expect versions.reversed().sorted_by(version => natural_order(version)) == versions
}
