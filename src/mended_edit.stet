// Sets a value and mends the whole file. Both are worked out before either is written, so a refusal
// of the mend leaves the value unset.
import file_changes
import io
import ./editor { Edit }
import ./field_path { FieldPath }
import ./layout { Layout }
import ./mender { Mend }
import ./source { Source }

// The mend's offsets are those of the edited file.
pub type MendedEdit { change: Edit, pub readonly mend: Mend }

// `layout` is of the file as it is, without the change.
pub fn plan(layout: Layout, take change: Edit, is_forced: Bool) -> MendedEdit {
  var edited = Layout(layout.description, Source.patched(layout.source.file, change.patch))
  mend = mender.plan(edit edited, FieldPath(), is_forced)
  MendedEdit { change, mend }
}

// `file` is the one that `editor.open` returned for `path`.
pub fn MendedEdit.apply(self, file: io.File, path: Path) {
  if @change.patch.keeps_size() {
    mender.overwrite_all(file, path, [@change.patch] + @mend.audit.patches)
  } else {
    // The new file is mended before it replaces the old one.
    file_changes.save_by_writer(path, (edit out) => {
      source.copy_patched(file, @change.patch, edit out)
      for patch in @mend.audit.patches { out.rewrite(patch.span.start, patch.bytes) }
    })
  }
}
