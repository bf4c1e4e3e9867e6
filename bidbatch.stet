// Lays out a batch of similar records as a few shared templates and each record's overrides, so
// that any field can be read where it lies. src/format.stet describes the bytes.

pub module

import ./src/reader

pub type Batch = reader.Batch
pub type ReadError = reader.ReadError
