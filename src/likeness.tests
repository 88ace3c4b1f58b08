fn likeness_of(written: Str, heard: [Str]) -> Int {
  pattern = Pattern(key(written))
  var comparison = Comparison()
  for word in heard { comparison.add(pattern, key(word)) }
  comparison.likeness(pattern)
}

expect key("(Função),") == "funcao"
expect key("console.log()") == "consolelog"
expect key("=>") == "=>"

test "a code name is like the words that it's heard as" {
  expect likeness_of("useState", ["use", "state"]) == 100
  expect likeness_of("useState", ["iuse", "esteite"]) == 73
  expect likeness_of("console.log", ["console", "ponto", "log"]) == 80
  expect likeness_of("git", ["banana"]) == 0
}

test "a very long word is compared by its start" {
  expect likeness_of("a".repeat(64) + "b", ["a".repeat(500)]) == 100
  expect likeness_of("語".repeat(30), ["語".repeat(30)]) == 100
}

type Letter = a | b | c

fn plain_common(left: [Letter], right: [Letter]) -> Int {
  var longest = List.filled(left.size + 1, List.filled(right.size + 1, 0))
  for i, x in left {
    for j, y in right {
      longest[i + 1][j + 1] = if x == y {
        longest[i][j] + 1
      } else {
        max(longest[i][j + 1], longest[i + 1][j])
      }
    }
  }

  longest[left.size][right.size]
}

test "the bit-parallel comparison agrees with a plain one" (
  written: List<Letter>,
  heard: List<Letter>,
) {
  start = written.first_items(max_key_size)
  if start.is_empty() { return }
  expected = 200 * plain_common(start, heard) / (start.size + heard.size)
  expect likeness_of(written.map(it => it.name).join(""), heard.map(it => it.name)) == expected
}

test "a likeness is only given up on if no more keys could reach it" (
  written: List<Letter>,
  heard: List<Letter>,
  more: List<Letter>,
) {
  pattern = Pattern(written.first_items(max_key_size).map(it => it.name).join(""))
  var comparison = Comparison()
  comparison.add(pattern, heard.map(it => it.name).join(""))
  earlier = comparison
  comparison.add(pattern, more.map(it => it.name).join(""))
  expect earlier.may_reach(pattern, comparison.likeness(pattern))
}
