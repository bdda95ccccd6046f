// An append-only log whose entries link back 1, 2, 4 and more positions by hash. Anyone who trusts
// one entry's hash can check a short proof that an older entry precedes it, or an excerpt, which is
// a whole stretch of entries with nothing left out. An Auditor follows the log as it grows, and is
// never shown two versions of an entry, even by an operator who cheats.

pub module

must be proved
must not panic
must terminate

import ./auditor
import ./excerpt
import ./header
import ./links
import ./log
import ./verifier

pub type Position = links.Position
pub type Hash = header.Hash
pub type Link = header.Link
pub type Header = header.Header

// For the operator, who keeps the log.
pub type SkipLog = log.SkipLog
pub type NoProof = log.NoProof

// For auditors, who have only a trusted hash.
pub type Proof = verifier.Proof
pub type Checked = verifier.Checked
pub type Rejection = verifier.Rejection
pub type Excerpt = excerpt.Excerpt
pub type Content = excerpt.Content
pub type CheckedExcerpt = excerpt.CheckedExcerpt
pub type CheckedEntry = excerpt.CheckedEntry
pub type BadExcerpt = excerpt.BadExcerpt
pub type Auditor = auditor.Auditor
pub type BadStored = auditor.BadStored
