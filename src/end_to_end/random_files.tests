// Runs a check on machines that have random descriptions and files.
import codec
import random
import server/scenarios { read_file_bytes, run_command }
import ../formats { Format }
import ../graphs
import ../main { with_files }
import ../model { Model }
import ../model_edits { Change, Outcome, Targets }
import ../model_expectations { random_model }

// Runs a check on a few random formats and files, which it finds in `d` and `f`.
pub fn with_random_files(seed: u64, check: fn(edit random.Rng, Format, Model)) {
  var rng = random.new(seed)
  for _ in 0..5 {
    format = formats.random_format(edit rng)
    contents = formats.random_contents(edit rng)
    with_files(format.written(), contents, () => {
      check(edit rng, format, model.lay_over(format, contents))
    })
  }
}

// Runs a check on a few wanted formats with expectations, and their files.
pub fn with_random_models(
  seed: u64,
  is_wanted: fn(Model) -> Bool,
  check: fn(edit random.Rng, Model),
) {
  var rng = random.new(seed)
  for _ in 0..5 {
    drawn = random_model(edit rng, is_wanted)
    Log.line("{drawn.format.written()} over {codec.hex(drawn.contents)}")
    with_files(drawn.format.written(), drawn.contents, () => check(edit rng, drawn))
  }
}

pub fn with_files_of(change: Change, scene: fn()) {
  with_files(change.format.written(), change.before.contents, scene)
}

// Runs a check on a few random changes. `check` is told how `set` ended, and what it left in the
// file, both with and without --force.
pub fn with_random_changes(
  seed: u64,
  is_wanted: fn(Change) -> Bool,
  check: fn(Change, Bool, Outcome),
  count: Int = 10,
  among: Targets = :varying_sizes,
) {
  var rng = random.new(seed)
  for _ in 0..count {
    change = model_edits.random_change(edit rng, among, is_wanted)
    for is_forced in [false, true] {
      with_files_of(change, () => {
        option = if is_forced { " --force" } else { "" }
        exit_code = run_command("set d f {change.target.path} '{change.typed}'{option}").exit_code
        contents = read_file_bytes("f") else panic("an edit leaves the file there")
        check(change, is_forced, Outcome { exit_code, contents })
      })
    }
  }
}

// Runs a check on a random graph, which it finds in `d` and `f`. If that may have loops, it then
// runs it on a random tree too.
pub fn with_random_graph(seed: u64, has_loops: Bool, check: fn(edit random.Rng, [u8])) {
  var rng = random.new(seed)
  graph = graphs.random_graph(edit rng, has_loops)
  with_files(graph.description, graph.contents, () => check(edit rng, graph.contents))
  if has_loops {
    tree = graphs.random_tree(edit rng)
    with_files(tree.description, tree.contents, () => check(edit rng, tree.contents))
  }
}
