// These tests call the editor directly, so they can try far more edits than those that run main.
import random
import system { FakeDisk }
import ./model_edits { Change, Outcome, Targets }
import ./model
import ./model_expectations
import ./staleness
import ./stored { with_layout }

with Fs, Disk, FileInfo, FileControl = FakeDisk.new()

fn set(text: Str, contents: [u8], path: Str, typed: Str, is_forced: Bool) {
  with_layout(text, contents, (edit layout) => {
    planned = plan(edit layout, field_path.parse(path, layout.description), typed, is_forced)
    planned.apply(layout.source.file, "file")
  })
}

fn outcome_of(change: Change, is_forced: Bool) -> Outcome {
  var exit_code = 0
  text = change.format.written()
  set(
    text, change.before.contents, change.target.path, change.typed, is_forced,
  ) catch Refusal(refusal) {
    exit_code = if refusal is :disturbs(_) | :shifts(..) | :misreads(_) { 3 } else { 2 }
  }

  Outcome { exit_code, contents: io.read("file") }
}

fn expect_agreement(seed: u64, count: Int, among: Targets, is_wanted: fn(Change) -> Bool) {
  var rng = random.new(seed)
  for _ in 0..count {
    change = model_edits.random_change(edit rng, among, is_wanted)
    Log.line("{change.target.path} = {change.typed} in {change.format.written()}")
    for is_forced in [false, true] {
      expect outcome_of(change, is_forced) == change.outcome(is_forced)
    }
  }
}

test "an edit of any kind of value ends as the model's does" (seed: u64) {
  expect_agreement(seed, 10, each(Targets.all), change => change.target.kind is not :byte)
}

test "an edit that changes a layout ends as the model's does" (seed: u64) {
  expect_agreement(seed, 10, :fixed_sizes, change => not change.keeps_layout(change.in_place()))
}

test "no value of a fixed size is written past a within that it changes" (seed: u64) {
  expect_agreement(
    seed,
    1,
    :fixed_sizes,
    change => not change.target.windows.is_empty() and change.loses_room(),
  )
}

// Few changes have only a damaged field in their way, so this draws only those.
test "a value doesn't grow in place over any kind of damaged field" (seed: u64) {
  expect_agreement(
    seed,
    1,
    :varying_sizes,
    change => not change.target.windows.is_empty()
      and not change.has_own_window()
      and change.fits()
      and change.takes_damaged_bytes()
      and change.takes_unowned_bytes()
      and change.keeps_layout(change.in_place()),
  )
}

test "a padded varint is set as the model's is, wherever it lies" (seed: u64) {
  expect_agreement(
    seed,
    1,
    :varying_sizes,
    change => model_edits.is_padded(change.before, change.target),
  )
}

// Returns a number as a varint of this many bytes.
fn varint(number: u64, size: Int) -> List<u8> {
  List.filled_by(size, at => u8((number >> (7 * at)) % 128) + if at < size - 1 { 128 } else { 0 })
}

fn size_needed(number: u64) -> Int { max(number.to_radix(2, 1).size.ceil_div(7), 1) }

test "a varint of any length only shrinks if it had no padding" (a: u64, b: u64, seed: u64) {
  var rng = random.new(seed)
  (was, wanted) = (a >> rng.below(64), b >> rng.below(64))
  for size in size_needed(was)..=10 {
    set("n: varint", varint(was, size), "n", wanted.text(), rng.below(2) == 0)
    kept = if size > size_needed(was) { size } else { 0 }
    expect io.read("file") == varint(wanted, max(size_needed(wanted), kept))
  }
}

test "an edit names the first expectation that it breaks in the model" (seed: u64) {
  var rng = random.new(seed)
  for turn in 0..20 {
    change = model_edits.random_change(
      edit rng,
      Targets.all[turn % 2],
      drawn => drawn.outcome(false).exit_code == 0
        and model_expectations.judge_all(drawn.before).any(one => one.is_met),
      has_expectations: true,
    )

    Log.line("{change.target.path} = {change.typed} in {change.format.written()}")
    broken = with_layout(change.format.written(), change.before.contents, (edit layout) => {
      path = field_path.parse(change.target.path, layout.description)
      planned = plan(edit layout, path, change.typed, is_forced: false)
      found = staleness.first_broken(edit layout, Draft { value: planned.patch })
      planned.apply(layout.source.file, "file")
      found
    })

    after = model.lay_over(change.format, io.read("file"))
    expect after.contents == change.outcome(false).contents
    expect broken == model_expectations.first_broken(change.before, after)
  }
}
