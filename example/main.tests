const readme: [u8] = embed "../README.md"
const program: [u8] = embed "main.stet"

test "README.md's example is this program" {
  expect readme.contains(program.replace("import airdelay", "import studio/airdelay"))
}
