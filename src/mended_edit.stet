// Plans to set a value and mend the whole file. Both are worked out before either is written, so a
// refusal of the mend leaves the value unset.
import io
import ./editor { Edit, Misreading }
import ./field_path { FieldPath }
import ./layout { Layout }
import ./mender { Mend }
import ./saving
import ./source { Draft }

// The mend's offsets are those of the edited file.
pub type MendedEdit {
  pub readonly change: Edit,
  pub readonly mend: Mend,
  pub readonly misreading: Misreading?,  // in the mended file
}

// `layout` is of the file as it is, without the change.
pub fn plan(
  edit layout: Layout,
  path: FieldPath,
  take change: Edit,
  is_forced: Bool,
) -> MendedEdit {
  claim if succeeds { result.change == old change }

  // The mend is of the whole file with this change in it, and it's forced just if the user insists.
  claim before mender.plan(edited, _, _) { edited.source.patch?.value == (old change).patch }
  claim if succeeds {
    last mender.plan(_, mended_path, is_forced) returned planned
      and mended_path == FieldPath()
      and planned == result.mend
  }

  // The value was looked for again, and unless the user insists, it reads back.
  claim if succeeds {
    last Edit.try_mended(tried, _, tried_path) returned found
      and tried == result.change
      and tried_path == path
      and found == result.misreading
      and (is_forced or found is none)
  }

  claim never uses files except [files.read]

  var edited = layout.after(Draft { value: change.patch })
  mend = mender.plan(edit edited, FieldPath(), is_forced)

  // Mending may overwrite the value, or change its room, type or place.
  var mended = edited.after(Draft { mends: mend.audit.patches })
  misreading = change.try_mended(edit mended, path)
  if not is_forced and misreading is some(found) { fail editor.Refusal.misreads(found) }
  MendedEdit { change, mend, misreading }
}

// `file` is the one that `saving.open` returned for `path`.
pub fn MendedEdit.apply(self, file: io.File, path: Path) {
  claim before saving.save(_, saved_path, saved) {
    saved_path == path and saved == Draft { value: @change.patch, mends: @mend.audit.patches }
  }

  claim if succeeds {
    saving.was_saved(file, path, Draft { value: @change.patch, mends: @mend.audit.patches })
  }

  claim never uses files except [saving.save]

  saving.save(file, path, Draft { value: @change.patch, mends: @mend.audit.patches })
}
