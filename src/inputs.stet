// Follows how far the converter has read, taking all of its inputs together.
import ./fit { Bytes }
import ./identity { looks_the_same }
import ./snapshot { FileId, NamedFile, OpenFile }

pub data Input { name: Text, size: Bytes, offset: Bytes, has_grown: Bool = false }

// The files add up to more than an Int, as only sparse files can.
pub data TooLarge {}

pub type Stage =
  | reading  // an input is open
  | waiting  // none is, but a named one is still to come
  | idle

pub data Progress {
  names: List<Text>,
  growing: List<Text>,  // those that have grown while they were watched
  position: Bytes,      // how much of them has been read
  remaining: Bytes,
  remaining_in_open: Bytes,  // the part of `remaining` that's in the open inputs
  consumed: Bytes,  // the same as `position`, with the unnamed inputs that have been closed
  stage: Stage,
}

// With no input open or named, there's nothing for a point in the input to refer to.
pub fn Progress.has_input(self) -> Bool { not @names.is_empty() }

pub type Inputs {
  named: Set<FileId>,                        // by the user
  pub readonly waiting: Map<FileId, Input>,  // named, and not yet seen open
  pub readonly open: Map<FileId, Input> = Map(),
  finished: Map<FileId, Input> = Map(),  // named, and closed after being seen open
  dropped: Map<FileId, Input> = Map(),   // unnamed, and closed
  closed_bytes: Bytes = 0,               // what was read of the unnamed ones
}
  // An input is in just one of the three states, and a named one is always in one.
  claim every id, _ in @waiting {
    @named.has(id) and not @open.has(id) and not @finished.has(id)
  }
  claim every id, _ in @finished { @named.has(id) and not @open.has(id) }
  claim every id in @named { @waiting.has(id) or @open.has(id) or @finished.has(id) }
  claim every _, input in @waiting { input.offset == 0 }
  claim every _, input in @open { input.offset <= input.size }
  claim every _, input in @finished { input.offset == input.size }

pub fn Inputs.new(named: [NamedFile] = []) -> Inputs {
  claim result.are_all_named() and result.total_read() == 0
  claim if named.all_distinct(file => file.id) {
    result.total_size() == named.sum(file => file.size)
  }

  Inputs {
    named: Set.of(named.map(file => file.id)),
    waiting: Map.of(
      named,
      file => (file.id, Input { name: file.name, size: file.size, offset: 0 }),
    ),
  }
}

pub fn Inputs.last_seen(self, id: FileId) -> read Input? { @open.get(id) else @finished.get(id) }

pub fn Inputs.is_open(self, id: FileId) -> Bool { @open.has(id) }

// A converter may delete an input that it has finished, and a new file may then get the same inode.
pub fn Inputs.is_named(self, file: OpenFile) -> Bool {
  claim if result { @named.has(file.id) }
  claim if @named.has(file.id) and @keeps_size(file) { result }

  is_new = @last_seen(file.id) is some(before)
    and not looks_the_same(before.name, before.size, file.name, file.size)
  @named.has(file.id) and not is_new
}

pub fn Inputs.observe(edit self, files: [OpenFile], on_disk: [NamedFile] = []) -> Progress {
  claim identical(@named, old @named)
  claim if succeeds {
    result.position == @total_read() and result.position + result.remaining == @total_size()
  }

  claim if succeeds { (result.stage is :reading) == (@open.size > 0) }

  spec are_named = (old self).are_all_named()
    and every file in files { (old self).has_named(file.id) }
  spec keep_sizes = every file in files { (old self).keeps_size(file) }
  claim if are_named { @are_all_named() }
  claim if are_named and keep_sizes { @total_size() == (old self).total_size() }

  // Only a reader that has gone back takes back what was read. Closing an input never does.
  claim if are_named and keep_sizes and every file in files { not (old self).has_gone_back(file) } {
    @total_read() >= (old self).total_read()
  }

  spec before = self
  @move_to(@open_among(files))
  @check_closed(on_disk)
  proof totals_go_by_name(before)
  proof totals_go_by_name(self)
  @progress()
}

// Each file once.
fn Inputs.open_among(self, files: [OpenFile]) -> Map<FileId, Input> {
  claim every id, input in result {
    any file in files { file.id == id and input.size == file.size }
      and any file in files {
        file.id == id and input.offset == min(file.descriptor.offset, file.size)
      }
      and input.offset <= input.size
  }

  var now = Map<FileId, Input>()
  for file in files {
    invariant every id, input in now {
      (any each in files { each.id == id and input.size == each.size })
        and (any each in files {
          each.id == id and input.offset == min(each.descriptor.offset, each.size)
        })
        and input.offset <= input.size
    }

    has_grown = (@last_seen(file.id) else @waiting.get(file.id)) is some(before)
      and (before.has_grown or file.size > before.size)
    offset = min(file.descriptor.offset, file.size)
    edit input =
      now.get_or_insert(file.id, Input { name: file.name, size: file.size, offset, has_grown })

    // A file that's open twice isn't finished until the slower reader is.
    input.offset = min(input.offset, offset)
  }

  now
}

fn Inputs.move_to(edit self, take now: Map<FileId, Input>) {
  proved require every _, input in now { input.offset <= input.size }
  claim identical(@named, old @named)
  claim if fails { identical(self, old self) }
  claim if succeeds { identical(@open, now) }
  claim if succeeds {
    every id in @named {
      if not now.has(id) {
        @size_of(id) == (old self).size_of(id) and @read_of(id) >= (old self).read_of(id)
      }
    }
  }

  closed = @open.filter((id, _) => not now.has(id))
  unnamed = closed.filter_map((id, input) => if @named.has(id) { none } else { input.offset })

  // One that's opened again counts from its offset, and not on top of what was read before.
  reopened = now.filter_map((id, input) => {
    before = try @dropped.get(id)
    if looks_the_same(before.name, before.size, input.name, input.size) {
      before.offset
    } else {
      none
    }
  })

  @closed_bytes = total([@closed_bytes - total(reopened), total(unnamed)])
  for id, input in closed {
    invariant every other, _ in @finished {
      (old @finished).has(other) or (closed.has(other) and @named.has(other))
    }

    invariant every _, each in @finished { each.offset == each.size }
    invariant every other, each in old @finished { @finished.get(other) == each }
    invariant every other, each in closed {
      if @named.has(other) and not _rest.has(other) { @finished.get(other)?.size == each.size }
    }

    if @named.has(id) {
      @finished[id] = Input { ..input, offset: input.size }
    } else {
      @dropped[id] = input
    }
  }

  @waiting.retain((id, _) => not now.has(id))
  @finished.retain((id, _) => not now.has(id))
  @dropped.retain((id, _) => not now.has(id))
  @open = now
}

// A named input that isn't open has no descriptor to show that it has grown. One that's still to
// come is found by its name, since that's what the converter will open. One that's finished is
// found by its inode, since its name may have gone to its own conversion.
fn Inputs.check_closed(edit self, on_disk: [NamedFile]) {
  claim every id in @named {
    @size_of(id) == (old self).size_of(id) and @read_of(id) == (old self).read_of(id)
  }

  by_name = Map.of(on_disk, file => (file.name, file.size))
  for _, edit input in @waiting {
    if by_name.get(input.name) is some(size) and size > input.size { input.has_grown = true }
  }

  by_id = Map.of(on_disk, file => (file.id, file.size))
  for id, edit input in @finished {
    if by_id.get(id) is some(size) and size > input.size { input.has_grown = true }
  }
}

pub fn Inputs.progress(self) -> Progress {
  claim if succeeds {
    result.position == @total_read() and result.position + result.remaining == @total_size()
  }

  claim if succeeds { (result.stage is :reading) == (@open.size > 0) }

  inputs = @finished.values() + @open.values() + @waiting.values()
  position = total(inputs.map(input => input.offset))
  Progress {
    names: inputs.map(input => input.name),
    growing: inputs.filter(input => input.has_grown).map(input => input.name),
    position,
    remaining: total(inputs.map(input => input.size)) - position,
    remaining_in_open: total(@open.values().map(input => input.size - input.offset)),
    consumed: total([@closed_bytes, position]),
    stage: if @open.size > 0 { :reading } else if @waiting.size > 0 { :waiting } else { :idle },
  }
}

pub fn total(sizes: [Bytes]) -> Bytes {
  Bytes.of(sizes.sum(size => i128(size))) else fail TooLarge {}
}

// What the totals are, for the claims above.

pub spec fn Inputs.total_size(self) -> Int { @sum(input => input.size) }
pub spec fn Inputs.total_read(self) -> Int { @sum(input => input.offset) }

spec fn Inputs.sum(self, amount: fn(Input) -> Int) -> Int {
  @finished.values().sum(amount) + @open.values().sum(amount) + @waiting.values().sum(amount)
}

spec fn Inputs.entry(self, id: FileId) -> Input? {
  @open.get(id) else @finished.get(id) else @waiting.get(id)
}

spec fn Inputs.size_of(self, id: FileId) -> Int { @entry(id)?.size else 0 }
spec fn Inputs.read_of(self, id: FileId) -> Int { @entry(id)?.offset else 0 }

pub spec fn Inputs.has_named(self, id: FileId) -> Bool { @named.has(id) }

pub spec fn Inputs.are_all_named(self) -> Bool {
  every id, _ in @open { @named.has(id) }
}

pub spec fn Inputs.keeps_size(self, file: OpenFile) -> Bool { file.size == @size_of(file.id) }

pub spec fn Inputs.has_gone_back(self, file: OpenFile) -> Bool {
  file.descriptor.offset < @read_of(file.id)
}

// However the named inputs are spread over the three states, each counts once.
proof fn totals_go_by_name(inputs: Inputs) {
  claim if inputs.are_all_named() {
    inputs.total_size() == inputs.named.keys().sum(id => inputs.size_of(id))
      and inputs.total_read() == inputs.named.keys().sum(id => inputs.read_of(id))
  }

  if not inputs.are_all_named() { return }
  sum_goes_by_name(inputs, input => input.size, id => inputs.size_of(id))
  sum_goes_by_name(inputs, input => input.offset, id => inputs.read_of(id))
}

proof fn sum_goes_by_name(inputs: Inputs, amount: fn(Input) -> Int, by_id: fn(FileId) -> Int) {
  require inputs.are_all_named()
  require every id in inputs.named {
    inputs.entry(id) is some(input) and by_id(id) == amount(input)
  }

  claim inputs.sum(amount) == inputs.named.keys().sum(by_id)

  ids = inputs.named.keys()
  (finished, open, waiting) =
    (inputs.finished.entry_list(), inputs.open.entry_list(), inputs.waiting.entry_list())
  sum_by_id(finished, ids, amount)
  sum_by_id(open, ids, amount)
  sum_by_id(waiting, ids, amount)
  prove every id in ids {
    by_id(id)
      == amount_for(finished, id, amount)
        + amount_for(open, id, amount)
        + amount_for(waiting, id, amount)
  }

  prove ids.sum(by_id)
    == ids.sum(id => amount_for(finished, id, amount))
      + ids.sum(id => amount_for(open, id, amount))
      + ids.sum(id => amount_for(waiting, id, amount))
}

spec fn amount_for(
  entries: [MapEntry<FileId, Input>],
  id: FileId,
  amount: fn(Input) -> Int,
) -> Int {
  if map_get(entries, id) is some(input) { amount(input) } else { 0 }
}

proof fn sum_by_id(entries: [MapEntry<FileId, Input>], ids: [FileId], amount: fn(Input) -> Int) {
  require entries.all_distinct(entry => entry.key), ids.all_distinct(id => id)
  require every entry in entries { ids.has(entry.key) }
  claim entries.sum(entry => amount(entry.value)) == ids.sum(id => amount_for(entries, id, amount))

  last = entries.last() else return
  rest = entries[..entries.size - 1]
  sum_by_id(rest, ids, amount)
  at = ids.find(last.key) else return
  sum_differs_at(ids, at, id => amount_for(entries, id, amount), id => amount_for(rest, id, amount))
}
