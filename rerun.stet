// Decides which earlier test verdicts still stand after a change, from what each test read, listed
// or looked for and failed to find.

pub module

import ./src/names
import ./src/reasons
import ./src/record
import ./src/snapshot

pub type Name = names.Name
pub type Fingerprint = snapshot.Fingerprint
pub type Snapshot = snapshot.Snapshot
pub type SnapshotError = snapshot.SnapshotError
pub type Record = record.Record
pub type Gap = record.Gap
pub type Run = record.Run
pub type Verdict = record.Verdict
pub type Reason = reasons.Reason
