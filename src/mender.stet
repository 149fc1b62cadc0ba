// Plans how to give fields their expected values. A Mend can only come from `plan`.
import io
import ./audit { Audit, Fault }
import ./field_path { Damage, FieldPath }
import ./impact { Disturbance }
import ./layout { Layout }
import ./rounds
import ./saving
import ./source { Draft }
import ./staleness

pub type Mend {
  pub readonly audit: Audit,
  pub readonly unchecked: Damage? = none,  // what hides fields that an unforced mend might disturb
  pub readonly broken: Text? = none,  // the first field whose expectation an unforced mend breaks
}
  claim @audit.fault is none

pub fn plan(edit layout: Layout, path: FieldPath, is_forced: Bool) -> Mend
    fails Fault | Disturbance | io.Error {
  claim if succeeds { result.audit.path == path }

  // Unless the user insists, the layouts were compared, and no field was found to be disturbed.
  claim if succeeds and not is_forced and not result.audit.patches.is_empty() {
    last impact.assess_all(_, tried) returned :harmless(hiding)
      and tried == result.audit.patches
      and hiding == result.unchecked
  }

  claim never uses files except [files.read]

  settled = rounds.settle(edit layout, path)
  is_careful = not is_forced and not settled.patches.is_empty()
  var unchecked: Damage? = none, broken: Text? = none
  if is_careful {
    unchecked = match impact.assess_all(edit layout, settled.patches) {
      :disturbs(disturbance) => fail disturbance
      :harmless(damage) => damage
    }
  }

  if settled.fault is some(fault) { fail fault }

  // Those at or below the path are met, so any that's broken lies outside it.
  if is_careful and path != FieldPath() {
    broken = staleness.first_broken(edit layout, Draft { mends: settled.patches })
  }

  Mend { audit: settled, unchecked, broken }
}

// `file` is the one that `saving.open` returned for `path`.
pub fn Mend.apply(self, file: io.File, path: Path) {
  claim before saving.save(_, saved_path, saved) {
    saved_path == path and saved == Draft { mends: @audit.patches }
  }

  claim if succeeds {
    saving.was_saved(file, path, Draft { mends: @audit.patches })
  }

  claim never uses files except [saving.save]

  saving.save(file, path, Draft { mends: @audit.patches })
}
