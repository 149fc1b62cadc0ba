// Sets a value and mends the whole file. Both are worked out before either is written, so a refusal
// of the mend leaves the value unset.
import file_changes { Writer }
import io
import ./editor { Edit, Misreading }
import ./field_path { FieldPath }
import ./layout { Layout }
import ./mender { Mend }
import ./source { Draft, Patch }

// The mend's offsets are those of the edited file.
pub type MendedEdit {
  pub readonly change: Edit,
  pub readonly mend: Mend,
  pub readonly misreading: Misreading?,  // in the mended file
}

// `layout` is of the file as it is, without the change.
pub fn plan(
  edit layout: Layout,
  path: FieldPath,
  take change: Edit,
  is_forced: Bool,
) -> MendedEdit {
  claim if succeeds { result.change == old change }

  // The mend is of the whole file with this change in it, and it's forced just if the user insists.
  claim before mender.plan(edited, _, _) { edited.source.patch?.value == (old change).patch }
  claim if succeeds {
    last mender.plan(_, mended_path, is_forced) returned planned
      and mended_path == FieldPath()
      and planned == result.mend
  }

  // The value was looked for again, and unless the user insists, it reads back.
  claim if succeeds {
    last Edit.try_mended(tried, _, tried_path) returned found
      and tried == result.change
      and tried_path == path
      and found == result.misreading
      and (is_forced or found is none)
  }

  claim never uses files except [files.read]

  var edited = layout.after(Draft { value: change.patch })
  mend = mender.plan(edit edited, FieldPath(), is_forced)

  // Mending may overwrite the value, or change its room, type or place.
  var mended = edited.after(Draft { mends: mend.audit.patches })
  misreading = change.try_mended(edit mended, path)
  if not is_forced and misreading is some(found) { fail editor.Refusal.misreads(found) }
  MendedEdit { change, mend, misreading }
}

spec fn was_rewritten(patch: Patch) -> Bool {
  any Writer.rewrite(_, at, bytes) returned _ { at == patch.span.start and bytes == patch.bytes }
}

// `file` is the one that `editor.open` returned for `path`.
pub fn MendedEdit.apply(self, file: io.File, path: Path) {
  // Each write in place, even one that undoes another, is of just the value or one audited field.
  claim before io.File.write_at(_, at, bytes) {
    @change.patch.keeps_size() and any patch in [@change.patch] + @mend.audit.patches {
      at == patch.span.start and bytes.size == patch.span.size()
    }
  }

  // If it succeeds in place, it has written each of those to this file, and nothing else.
  claim if succeeds and @change.patch.keeps_size() {
    patches = [@change.patch] + @mend.audit.patches
    io.File.write_at.calls.size == patches.size
      and every index in 0..patches.size { mender.was_written(file, patches[index]) }
  }

  // Otherwise the new file gets one copy of the old one with the value, and then the mend's
  // patches.
  claim before file_changes.save_by_writer(saved, _, _) {
    saved == path and not @change.patch.keeps_size()
  }

  claim before Writer.rewrite(_, at, bytes) {
    any patch in @mend.audit.patches { at == patch.span.start and bytes == patch.bytes }
  }

  claim if succeeds and not @change.patch.keeps_size() {
    file_changes.save_by_writer.calls.size == 1
      and source.copy_patched.calls.size == 1
      and (any source.copy_patched(copied, patch, _) returned _ {
        copied.name == file.name and patch == @change.patch
      })
      and every index in 0..@mend.audit.patches.size { was_rewritten(@mend.audit.patches[index]) }
  }

  claim if succeeds and not @change.patch.keeps_size() { editor.was_still_named(file, path) }

  claim never uses files except [
    files.read,
    io.File.write_at,
    io.File.sync,
    io.sync_parent,
    file_changes.save_by_writer,
    source.copy_patched,
    Writer.rewrite,
    Writer.sync,
  ]

  if @change.patch.keeps_size() {
    mender.overwrite_all(file, path, [@change.patch] + @mend.audit.patches)
  } else {
    // The new file is mended before it replaces the old one.
    editor.save_over(file, path, (edit out) => {
      source.copy_patched(file, @change.patch, edit out)
      for patch in @mend.audit.patches { out.rewrite(patch.span.start, patch.bytes) }
    })
  }
}
