test "a name's lineage begins with itself" { expect lineage("db.eu.z") == ["db.eu.z", "eu.z", "z"] }

test "the wildcards above a name don't include the name itself, or the one below it" {
  expect wildcards_above("db.eu.z") == ["*.eu.z", "*.z"]
  expect wildcards_above(each("eu.z", "*.eu.z")) == ["*.z"]
  expect wildcards_above("z").is_empty()
}
