// Gives fields their expected values. A Mend can only come from `plan`.
import io
import ./audit { Audit, Fault }
import ./field_path { Damage, FieldPath }
import ./impact { Disturbance }
import ./layout { Layout }
import ./rounds
import ./source { Draft, Patch }
import ./staleness

pub type Mend {
  pub readonly audit: Audit,
  pub readonly unchecked: Damage? = none,  // what hides fields that an unforced mend might disturb
  pub readonly broken: Text? = none,  // the first field whose expectation an unforced mend breaks
}
  claim @audit.fault is none

pub fn plan(edit layout: Layout, path: FieldPath, is_forced: Bool) -> Mend
    fails Fault | Disturbance | io.Error {
  claim if succeeds { result.audit.path == path }

  // Unless the user insists, the layouts were compared, and no field was found to be disturbed.
  claim if succeeds and not is_forced and not result.audit.patches.is_empty() {
    last impact.assess_all(_, tried) returned :harmless(hiding)
      and tried == result.audit.patches
      and hiding == result.unchecked
  }

  claim never uses files except [files.read]

  settled = rounds.settle(edit layout, path)
  is_careful = not is_forced and not settled.patches.is_empty()
  var unchecked: Damage? = none, broken: Text? = none
  if is_careful {
    unchecked = match impact.assess_all(edit layout, settled.patches) {
      :disturbs(disturbance) => fail disturbance
      :harmless(damage) => damage
    }
  }

  if settled.fault is some(fault) { fail fault }

  // Those at or below the path are met, so any that's broken lies outside it.
  if is_careful and path != FieldPath() {
    broken = staleness.first_broken(edit layout, Draft { mends: settled.patches })
  }

  Mend { audit: settled, unchecked, broken }
}

pub spec fn was_written(file: io.File, patch: Patch) -> Bool {
  any io.File.write_at(written, at, bytes) returned _ {
    written.name == file.name and at == patch.span.start and bytes == patch.bytes
  }
}

// `file` is the one that `editor.open` returned for `path`.
pub fn Mend.apply(self, file: io.File, path: Path) {
  // Each write, even one that undoes another, is of just one audited field's bytes.
  claim before io.File.write_at(_, at, bytes) {
    any patch in @audit.patches { at == patch.span.start and bytes.size == patch.span.size() }
  }

  // If it succeeds, it has written each patch to this file, and nothing else.
  claim if succeeds {
    io.File.write_at.calls.size == @audit.patches.size
      and every index in 0..@audit.patches.size { was_written(file, @audit.patches[index]) }
  }

  claim never uses files except [files.read, io.File.write_at, io.File.sync, io.sync_parent]

  overwrite_all(file, path, @audit.patches)
}

// Writes the patches in place, in their order. If one fails, they're undone.
pub fn overwrite_all(file: io.File, path: Path, patches: [Patch]) {
  if patches.is_empty() { return }
  var old_values = List<List<u8>>()
  for patch in patches {
    old_values.push(
      file.read_exact(patch.span.start, patch.bytes.size) else fail file.error(:changed)
    )
  }

  io.sync_parent(path)  // An interrupted edit may have replaced the file, but not yet for good.
  for index, patch in patches {
    file.write_at(patch.span.start, patch.bytes) catch e {
      // The failed write may be partly made. If undoing fails too, the first cause is reported.
      for made in 0..=index {
        file.write_at(patches[made].span.start, old_values[made]) catch _ {}
      }

      file.sync() catch _ {}
      fail e
    }
  }

  file.sync()
}
