// The file that a plan is read from and written back to.
import file_changes { Snapshot }
import io
import ./plan { Plan }
import ./plan_text { are_apart, plan_lines, read_lines }
import ./reading
import ./writing

// `seen` is what the file held when it was last read or written.
pub type PlanFile { path: Path, seen: Frozen<Snapshot> }

pub fn open(path: Path) -> (PlanFile, Plan) {
  // What counts as read is the very text that the plan came from.
  claim if succeeds {
    last reading.parse(text) returned plan
      and identical(result.1, plan)
      and result.0.seen.bytes == text.bytes
  }

  seen = file_changes.snapshot(path)
  some(bytes) = seen.bytes else fail io.error(path, :missing)
  plan = reading.parse(bytes.utf8() else fail io.error(path, :not_utf8))
  (PlanFile { path, seen: Frozen.of(seen) }, plan)
}

pub fn PlanFile.name(self) -> Text { "{@path.display()}" }

// Fails with `changed` if someone else has changed the file, unless it `overwrites`.
pub fn PlanFile.save(edit self, plan: Plan, overwrites: Bool) {
  // Nothing is written but the text of a plan in which no two blocks overlap.
  claim before Snapshot.replace_if_unchanged(_, path, bytes) {
    path == old @path
      and writing.no_overlaps(plan.blocks.values)
      and last writing.to_text(plan) returned text
      and bytes == text.bytes
  }

  // The bytes that are written say just what the plan does, and no two blocks in them overlap.
  claim before Snapshot.replace_if_unchanged(_, _, bytes) {
    read_lines(bytes) == plan_lines(plan) and are_apart(read_lines(bytes))
  }

  // Unless it overwrites, it replaces only what it has read or written itself. Someone else's
  // change never comes to count as that.
  claim before Snapshot.replace_if_unchanged(contents, _, _) {
    overwrites or contents == old @seen.value
  }

  claim @seen.value == old @seen.value
    or (last writing.to_text(plan) returned text and @seen.bytes == text.bytes)

  claim if succeeds { Snapshot.replace_if_unchanged returned _ }
  claim never uses files except [files.read, Snapshot.replace_if_unchanged]

  text = writing.to_text(plan)
  replaced = if overwrites { Frozen.of(file_changes.snapshot(@path)) } else { @seen }
  replaced.replace_if_unchanged(@path, text)
  @seen = Frozen.of(Snapshot { bytes: text.into_bytes() })
}
