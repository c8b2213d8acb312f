import ./samples { named, reading }

test "inputs are taken together" {
  var inputs = Inputs.new()
  expect inputs.observe([reading(3, "a", 100, 40), reading(4, "b", 50, 0)]) == Progress {
    names: ["a", "b"],
    growing: [],
    position: 40,
    remaining: 110,
    remaining_in_open: 110,
    consumed: 40,
    stage: :reading,
  }
}

test "closing an input doesn't take back what was read from it" {
  var inputs = Inputs.new()
  _ = inputs.observe([reading(3, "a", 100, 100)])
  expect inputs.observe([reading(4, "b", 50, 10)]) == Progress {
    names: ["b"],
    growing: [],
    position: 10,
    remaining: 40,
    remaining_in_open: 40,
    consumed: 110,
    stage: :reading,
  }
}

test "nor does a new input that's given its inode" {
  var inputs = Inputs.new()
  _ = inputs.observe([reading(3, "a", 100, 100)])
  _ = inputs.observe([])
  expect inputs.observe([reading(3, "b", 50, 10)]).consumed == 110
}

test "a file that's open twice counts once, at its slower reader" {
  var inputs = Inputs.new()
  expect inputs.observe([reading(3, "a", 100, 90), reading(3, "a", 100, 20)]).remaining == 80
}

test "an offset past the end of one input takes nothing off another" {
  var inputs = Inputs.new()
  expect inputs.observe([reading(3, "a", 100, 500), reading(4, "b", 50, 0)]).remaining == 50
}

test "an input that has grown stays marked" {
  var inputs = Inputs.new()
  expect inputs.observe([reading(3, "a", 100, 0)]).growing == []
  for _ in 0..2 {
    expect inputs.observe([reading(3, "a", 101, 0)]).growing == ["a"]
  }
}

test "a named input that has grown stays marked when it's closed, and when it's opened again" {
  var inputs = Inputs.new([named(reading(3, "a", 100, 0))])
  _ = inputs.observe([reading(3, "a", 100, 0)])
  _ = inputs.observe([reading(3, "a", 101, 0)])
  expect inputs.observe([]).growing == ["a"]
  expect inputs.observe([reading(3, "a", 101, 0)]).growing == ["a"]
}

test "a finished input is marked if it has grown, but not if a new file has taken its name" {
  (inode, expected) = each((3, 1), (4, 0))
  var inputs = Inputs.new([named(reading(3, "a", 100, 0))])
  _ = inputs.observe([reading(3, "a", 100, 0)])
  expect inputs.observe([], [named(reading(inode, "a", 101, 0))]).growing.size == expected
}

test "a named input is the same one after it's renamed, or after it grows" {
  var inputs = Inputs.new([named(reading(3, "a", 100, 0))])
  _ = inputs.observe([reading(3, "a", 100, 0)])
  expect inputs.is_named(reading(3, "b", 100, 0)) and inputs.is_named(reading(3, "a", 101, 0))
}

test "inputs too large to add up are refused" {
  var inputs = Inputs.new()
  expect inputs.observe([
    reading(3, "a", Int.max_value(), 0),
    reading(4, "b", 1, 0),
  ]) fails TooLarge {}
}

type Which = first | second | third  // With only three, the same one is often opened again.
data Reader { file: Which, offset: u8 }

test "named inputs keep their total, and each counts by whether it's open, closed or to come" (
  sizes: [u8; 3],
  looks: List<List<Reader>>,
) {
  files = Which.all.map(file => reading(Int(file), file.name, sizes[Int(file)], 0))
  var inputs = Inputs.new(files.map(file => named(file))), seen = List<Reader>()
  for readers in looks {
    seen.extend(readers)
    progress = inputs.observe(readers.map(reader => {
      reading(Int(reader.file), reader.file.name, sizes[Int(reader.file)], reader.offset)
    }))

    read = Which.all.sum(file => {
      size = Int(sizes[Int(file)])
      match readers.filter(reader => reader.file == file).map(reader => reader.offset).min() {
        some(slowest) => min(Int(slowest), size)
        none => if seen.any(reader => reader.file == file) { size } else { 0 }
      }
    })

    expect progress.names.sorted() == ["first", "second", "third"]
    expect progress.position + progress.remaining == sizes.sum(size => Int(size))
    expect (progress.position, progress.consumed) == (read, read)
    expect (progress.stage is :reading) == (readers.size > 0)
    expect (progress.stage is :idle)
      == (readers.is_empty() and Which.all.all(file => seen.any(reader => reader.file == file)))
  }
}

test "closing named inputs never takes back what was read" (readers: List<Reader>, closed: Which) {
  open = readers.map(reader => reading(Int(reader.file), reader.file.name, 200, reader.offset))
  var inputs = Inputs.new(open.map(file => named(file)))
  before = inputs.observe(open)
  after = inputs.observe(open.filter(file => file.name != closed.name))
  expect after.position >= before.position and after.consumed >= before.consumed
}

test "each unnamed input is consumed once, as far as it was last seen to be read" (
  looks: List<List<Reader>>,
) {
  var inputs = Inputs.new(), offsets = Map<Which, Int>()
  for readers in looks {
    open = Map.of(readers, reader => (reader.file, Int(reader.offset)))
    progress =
      inputs.observe(open.map((file, offset) => reading(Int(file), file.name, 255, offset)))
    for file, offset in open { offsets[file] = offset }
    expect progress.consumed == offsets.values().sum()
  }
}
