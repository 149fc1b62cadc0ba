// Sets a value and mends the whole file. Both are worked out before either is written, so a refusal
// of the mend leaves the value unset.
import file_changes
import io
import ./editor { Edit, Misreading }
import ./field_path { FieldPath }
import ./layout { Layout }
import ./mender { Mend }
import ./source { Source }

// The mend's offsets are those of the edited file.
pub type MendedEdit {
  change: Edit,
  pub readonly mend: Mend,
  pub readonly misreading: Misreading?,  // in the mended file
}

// `layout` is of the file as it is, without the change.
pub fn plan(layout: Layout, path: FieldPath, take change: Edit, is_forced: Bool) -> MendedEdit {
  description = layout.description
  file = layout.source.file
  var edited = Layout(description, Source.patched(file, change.patch))
  mend = mender.plan(edit edited, FieldPath(), is_forced)

  // Mending may overwrite the value, or change its room, type or place.
  var mended = Layout.patched(description, file, edited.source.patch, mend.audit.patches)
  misreading = change.try_mended(edit mended, path)
  if not is_forced and misreading is some(found) { fail editor.Refusal.misreads(found) }
  MendedEdit { change, mend, misreading }
}

// `file` is the one that `editor.open` returned for `path`.
pub fn MendedEdit.apply(self, file: io.File, path: Path) {
  if @change.patch.keeps_size() {
    mender.overwrite_all(file, path, [@change.patch] + @mend.audit.patches)
  } else {
    // The new file is mended before it replaces the old one.
    file_changes.save_by_writer(path, (edit out) => {
      source.copy_patched(file, @change.patch, edit out)
      for patch in @mend.audit.patches { out.rewrite(patch.span.start, patch.bytes) }
    })
  }
}
