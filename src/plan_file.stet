// Keeps a plan in its file.
import io
import json
import ./plan { Plan }

// `ours` has the plans that this run may have left in the file. A save that fails leaves that in
// doubt, since it may have replaced the file first.
pub type PlanFile { path: Path, ours: List<Plan>, is_in_doubt: Bool = false }

pub type ChangedElsewhere {}

ChangedElsewhere is Shown {
  fn text(self) -> LogLine { "something else has changed the file" }
}

// The plan is none if there's no such file yet.
pub fn open(path: Path) -> (PlanFile, Plan?) {
  contents = io.read(path) catch io.Error { reason: :missing, .. } {
    return (PlanFile { path, ours: [] }, none)
  }

  boat = decode(contents)
  (PlanFile { path, ours: [boat] }, boat)
}

// It's strict, since skipping a misspelled list would leave its weights uncounted.
fn decode(contents: [u8]) -> Plan { json.decode_strict<Plan>(contents) }

// Only reads the file if it's up to date, and never replaces what another program put there.
pub fn PlanFile.save(edit self, boat: Plan) {
  // Only `update` looks at the file and replaces it in one turn, so that two copies can't race.
  claim never uses files except [files.read, io.update]

  if @ours == [boat] and not @is_in_doubt and @is_untouched() { return }
  io.update(@path, wait: 2s, found => {
    if found is some(contents) and not @is_ours(contents) { fail ChangedElsewhere {} }
    concat([json.pretty(json.encode(boat)), "\n"])
  }) catch io.Error(failure) {
    if not @ours.has(boat) { @ours.push(boat) }
    @is_in_doubt = true
    fail failure
  }

  (@ours, @is_in_doubt) = ([boat], false)
}

// If the file can't be read, the attempt to save will either put it back or say what's wrong.
fn PlanFile.is_untouched(self) -> Bool {
  @is_ours(io.read(@path) catch _ { return false })
}

fn PlanFile.is_ours(self, contents: [u8]) -> Bool {
  @ours.has(decode(contents) catch _ { return false })
}
