// Write the library here. Stet code can use whatever it marks `pub`, and other languages each
// `export fn`. If only other languages will call it, remove the line `pub module`.

pub module

must be proved
must not panic
must terminate

import ./header
import ./links

pub type Position = links.Position
pub type Hash = header.Hash
pub type Link = header.Link
pub type Header = header.Header
