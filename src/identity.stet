// Whether a file that has a known inode is the one that was seen before. Between two samples, a
// file may be deleted and its inode given to another, so its name, size and offset are all there is
// to go by. A wrong guess costs each caller something different, so there are three tests:
//
// - `looks_the_same` is for an input or an ignored file, which isn't expected to change.
// - `may_be_same_output` is for keeping an output's track. It's lenient, since a trend copes with
//   an output that's cut short or rewound, and dropping it would lose the estimate.
// - `has_carried_on` is for whether an output was closed in between. It's strict, since a closing
//   that's missed would leave no doubt.
//
// A batch also asks which reel's export a file is, even after it has been closed. That's
// `Export.compare` in exports.stet, which builds on the third.
import ./fit { Bytes }
import ./snapshot { OpenFile }

// Takes a name and a size, as they were and as they are. Renaming a file or adding to it changes
// only one of the two.
pub fn looks_the_same(old_name: Str, old_size: Bytes, name: Str, size: Bytes) -> Bool {
  name == old_name or size == old_size
}

// Only a smaller file under another name is surely a new output.
pub fn may_be_same_output(old_name: Str, old_size: Bytes, file: OpenFile) -> Bool {
  file.name == old_name or file.size >= old_size
}

// A smaller file has been begun again. A new name is only taken for a rename if the conversion has
// simply gone on. A writer may go back to mend its header, but if another process has gone back in
// the file, it's being overwritten.
pub fn has_carried_on(before: OpenFile, file: OpenFile, has_new_input: Bool) -> Bool {
  if file.size < before.size { return false }
  if file.write_offset() >= before.write_offset() {
    file.name == before.name or not has_new_input
  } else {
    file.name == before.name and file.descendant == before.descendant
  }
}
