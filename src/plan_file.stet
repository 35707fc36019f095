// The file that a plan is read from and written back to.
import file_changes { Snapshot }
import io
import ./plan { Plan }
import ./plan_text { are_apart, plan_lines, read_lines }
import ./reading
import ./writing

pub type PlanFile {
  path: Path,
  // What the file may hold if nobody else has changed it. That's what was last read or written, or
  // the text of a write that failed, since it may still have replaced the file.
  own: List<Frozen<Snapshot>>,
}

pub fn open(path: Path) -> (PlanFile, Plan) {
  // What counts as read is the very text that the plan came from.
  claim if succeeds {
    last reading.parse(text) returned plan
      and identical(result.1, plan)
      and every contents in result.0.own { contents.bytes == text.bytes }
  }

  seen = file_changes.snapshot(path)
  some(bytes) = seen.bytes else fail io.error(path, :missing)
  plan = reading.parse(bytes.utf8() else fail io.error(path, :not_utf8))
  (PlanFile { path, own: [Frozen.of(seen)] }, plan)
}

pub fn PlanFile.name(self) -> Text { "{@path.display()}" }

// Fails with `changed` if someone else has changed the file, unless it `overwrites`.
pub fn PlanFile.save(edit self, plan: Plan, overwrites: Bool) {
  // Nothing is written but the text of a plan in which no two blocks overlap.
  claim before Snapshot.replace_if_unchanged(_, path, bytes) {
    path == old @path
      and writing.no_overlaps(plan.blocks.values)
      and last writing.to_text(plan) returned text
      and bytes == text.bytes
  }

  // The bytes that are written say just what the plan does, and no two blocks in them overlap.
  claim before Snapshot.replace_if_unchanged(_, _, bytes) {
    read_lines(bytes) == plan_lines(plan) and are_apart(read_lines(bytes))
  }

  // Unless it overwrites, it replaces only what it has read or written itself. Someone else's
  // change never comes to count as that.
  claim before Snapshot.replace_if_unchanged(contents, _, _) {
    overwrites or any known in old @own { known.value == contents }
  }

  claim every known in @own {
    (old @own).has(known)
      or (last writing.to_text(plan) returned text and known.bytes == text.bytes)
  }

  claim if succeeds { Snapshot.replace_if_unchanged returned _ }
  claim never uses files except [files.read, Snapshot.replace_if_unchanged]

  text = writing.to_text(plan)
  found = file_changes.snapshot(@path)
  if @own.find_where(known => known.value == found) is some(at) {
    @own = [@own[at]]
  } else if not overwrites {
    fail io.error(@path, :changed)
  }

  written = Frozen.of(Snapshot { bytes: copy text.bytes })
  @own.push(written)
  found.replace_if_unchanged(@path, text)
  @own = [written]
}
