test "the files are named for the verse" {
  expect stem(each("tidy.txt", "tidy", "my.rhymes/tidy", "/rhymes/tidy.txt")) == "tidy"
  expect stem("tidy.v2.txt") == "tidy.v2" and stem(".tidy") == ".tidy"
}
