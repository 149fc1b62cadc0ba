// Locks a file for an edit, and writes a draft to it. No other module opens a file for writing.
import file_changes { Writer }
import io
import ./source { Draft, Patch }

// A program that doesn't wait for the lock has put another file at the name, or removed it.
pub data Replaced { name: Text }

// Opens a file for an edit, once no other edit has it.
pub fn open(path: Path) -> io.File {
  claim never uses files except [files.read, io.open_to_write, io.File.lock]

  loop {
    file = io.open_to_write(path, create: false)
    file.lock()

    // While this waited, an edit that changed the file's size may have put a new file at its name.
    if leads_to(path, file) { return file }
  }
}

fn leads_to(path: Path, file: io.File) -> Bool {
  opened = file.stat()
  io.stat(path) is some(named) and named.is_same_file(opened)
}

// Whether this very draft was saved to this file, and no other was.
pub spec fn was_saved(file: io.File, path: Path, draft: Draft) -> Bool {
  save.calls.size == 1 and any save(written, saved_path, saved) returned _ {
    written.name == file.name and saved_path == path and saved == draft
  }
}

spec fn keeps_size(draft: Draft) -> Bool {
  if draft.value is some(value) { value.keeps_size() }
}

spec fn patches_of(draft: Draft) -> [Patch] {
  if draft.value is some(value) { [value] + draft.mends } else { draft.mends }
}

spec fn was_written(file: io.File, patch: Patch) -> Bool {
  any io.File.write_at(written, at, bytes) returned _ {
    written.name == file.name and at == patch.span.start and bytes == patch.bytes
  }
}

spec fn was_rewritten(patch: Patch) -> Bool {
  any Writer.rewrite(_, at, bytes) returned _ { at == patch.span.start and bytes == patch.bytes }
}

// Between the copy's sync and the end of its save, the path still led to the file that was read.
spec fn was_still_named(file: io.File, path: Path) -> Bool {
  Writer.sync returned _
    and (after Writer.sync(_) returned _ {
      any leads_to(named, opened) returned true { named == path and opened.name == file.name }
    })
    and after file_changes.save_by_writer(_, _, _) returned _ { leads_to never called }
}

// `file` is the one that `open` returned for `path`.
pub fn save(file: io.File, path: Path, draft: Draft) {
  proved require draft.mends.all(mend => mend.keeps_size())

  // Each write in place, even one that undoes another, is of just one patch's bytes.
  claim before io.File.write_at(_, at, bytes) {
    keeps_size(draft) and any patch in patches_of(draft) {
      at == patch.span.start and bytes.size == patch.span.size()
    }
  }

  // If it succeeds in place, it has written each patch to this file, and nothing else.
  claim if succeeds and keeps_size(draft) {
    patches = patches_of(draft)
    io.File.write_at.calls.size == patches.size
      and every index in 0..patches.size { was_written(file, patches[index]) }
  }

  // Otherwise the new file gets one copy of the old one with the value, and then the mends.
  claim before file_changes.save_by_writer(saved, _, _) { saved == path and not keeps_size(draft) }

  claim before Writer.rewrite(_, at, bytes) {
    any mend in draft.mends { at == mend.span.start and bytes == mend.bytes }
  }

  claim if succeeds and not keeps_size(draft) {
    file_changes.save_by_writer.calls.size == 1
      and source.copy_patched.calls.size == 1
      and (any source.copy_patched(copied, patch, _) returned _ {
        copied.name == file.name and draft.value == patch
      })
      and every index in 0..draft.mends.size { was_rewritten(draft.mends[index]) }
  }

  claim if succeeds and not keeps_size(draft) { was_still_named(file, path) }

  claim never uses files except [
    files.read,
    io.File.write_at,
    io.File.sync,
    io.sync_parent,
    file_changes.save_by_writer,
    source.copy_patched,
    Writer.rewrite,
    Writer.sync,
  ]

  if draft.value is some(value) and not value.keeps_size() {
    // Shifting bytes in place could be interrupted halfway, so a new file replaces the old one.
    replace_file(file, path, value, draft.mends)
  } else {
    overwrite(file, path, draft)
  }
}

// Writes the patches in place, in their order. If one fails, they're undone.
fn overwrite(file: io.File, path: Path, draft: Draft) {
  count = draft.patch_count()
  if count == 0 { return }
  var old_values = List<List<u8>>()
  for index in 0..count {
    patch = draft.patch(index)
    old_values.push(
      file.read_exact(patch.span.start, patch.bytes.size) else fail file.error(:changed)
    )
  }

  io.sync_parent(path)  // An interrupted edit may have replaced the file, but not yet for good.
  for index in 0..count {
    patch = draft.patch(index)
    file.write_at(patch.span.start, patch.bytes) catch e {
      // The failed write may be partly made. If undoing fails too, the first cause is reported.
      for made in 0..=index {
        file.write_at(draft.patch(made).span.start, old_values[made]) catch _ {}
      }

      file.sync() catch _ {}
      fail e
    }
  }

  file.sync()
}

// Puts a mended copy with the value in place of `file`, unless the path no longer leads to that.
fn replace_file(file: io.File, path: Path, value: Patch, mends: [Patch]) {
  if not leads_to(path, file) { fail Replaced { name: file.name } }
  file_changes.save_by_writer(path, (edit out) => {
    source.copy_patched(file, value, edit out)
    for mend in mends { out.rewrite(mend.span.start, mend.bytes) }

    // Syncing a large copy takes long, so it mustn't come between the last look and the rename.
    out.sync()
    if not leads_to(path, file) { fail Replaced { name: file.name } }
  })
}
